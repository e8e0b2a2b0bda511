// A ^ marks each word that has an answer.
fn after_edit(before: Str, text: Str) -> Text {
  var draft = Draft {}
  for index, part in before.split_text("^") {
    if index > 0 { draft.answers[draft.text.size] = :leave }
    draft.text.add(part)
  }

  var marked = Text(text)
  for start in draft.edited(text).answers.keys().sorted().reversed() {
    marked = "{marked[..start]}^{marked[start..]}"
  }

  marked
}

test "an answer stays with its word as other sentences change" {
  expect after_edit("Hola. Si ^puede", "Hola, Iñaki. Si puede") == "Hola, Iñaki. Si ^puede"
  expect after_edit("Hola, Ana. Si ^puede", "Si puede") == "Si ^puede"
  expect after_edit("^Puede. Sí. ^Puede", "Puede. Quizá. Puede") == "^Puede. Quizá. ^Puede"
}

test "an answer stays as the rest of its sentence is typed" {
  expect after_edit("Si ^puede", "Si puede, avise") == "Si ^puede, avise"
}

test "an answer goes when its word or what leads up to it changes" {
  expect after_edit("Si ^puede", "Si pueden") == "Si pueden"
  expect after_edit("Si ^puede venir", "Si Ana puede venir") == "Si Ana puede venir"
  expect after_edit("Sí. ^Puede. Puede.", "Sí. Quizá. Puede.") == "Sí. Quizá. Puede."
  expect after_edit("Si ^puede", "") == ""
}

test "a message that's pasted over another starts with no answers" {
  expect after_edit("^Puede revisar el informe", "Puede que llueva mañana")
    == "Puede que llueva mañana"
}

test "a saved answer that points nowhere does no harm" (start: i32, before: Text, text: Text) {
  var draft = Draft { text: before }
  draft.answers[start] = :leave
  expect draft.edited(text).text == text
}

test "an answer doesn't pass to another sentence that begins the same way" {
  expect after_edit("Hola. ^Puede ir. Puede ser.", "Hola. Puede ser.") == "Hola. Puede ser."
  expect not after_edit("Hola. ^Puede ir.", "Hola. Puede ser. Puede ir.").contains("^Puede ser")
}
