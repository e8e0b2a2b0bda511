import ./grammar/address { shared }

// A ^ marks each word that has an answer.
fn after_edit(before: Str, text: Str) -> Text {
  var draft = Draft {}
  for index, part in before.split_text("^") {
    if index > 0 { draft.answers[draft.text.size] = :leave }
    draft.text.add(part)
  }

  var marked = Text(text)
  for start in draft.edited(text, text.size).answers.keys().sorted().reversed() {
    marked = "{marked[..start]}^{marked[start..]}"
  }

  marked
}

test "an answer stays with its word as other sentences change" {
  expect after_edit("Hola. Si ^puede", "Hola, Iñaki. Si puede") == "Hola, Iñaki. Si ^puede"
  expect after_edit("Hola, Ana. Si ^puede", "Si puede") == "Si ^puede"
  expect after_edit("^Puede. Sí. ^Puede", "Puede. Quizá. Puede") == "^Puede. Quizá. ^Puede"
}

test "an answer stays as its sentence is closed and the next is typed" {
  expect after_edit("Si ^puede", "Si puede.") == "Si ^puede."
  expect after_edit("Si ^puede.", "Si puede. Avise") == "Si ^puede. Avise"
}

test "an answer goes when the rest of its sentence changes" {
  expect after_edit("Si ^puede", "Si puede, avise") == "Si puede, avise"
  expect after_edit("Hola. ^Su pedido llegó.", "Hola. Su autor llegó.") == "Hola. Su autor llegó."
}

test "an answer goes when its word or what leads up to it changes" {
  expect after_edit("Si ^puede", "Si pueden") == "Si pueden"
  expect after_edit("Si ^puede venir", "Si Ana puede venir") == "Si Ana puede venir"
  expect after_edit("Sí. ^Puede. Puede.", "Sí. Quizá. Puede.") == "Sí. Quizá. Puede."
  expect after_edit("Si ^puede", "") == ""
}

test "a message that's pasted over another starts with no answers" {
  expect after_edit("^Puede revisar el informe", "Puede que llueva mañana")
    == "Puede que llueva mañana"
}

test "a saved answer that points nowhere does no harm" (
  start: i32,
  before: Text,
  text: Text,
  caret: i32,
) {
  var draft = Draft { text: before }
  draft.answers[start] = :leave
  expect draft.edited(text, caret).text == text
}

test "an answer doesn't pass to another sentence that begins the same way" {
  expect after_edit("Hola. ^Puede ir. Puede ser.", "Hola. Puede ser.") == "Hola. Puede ser."
  expect not after_edit("Hola. ^Puede ir.", "Hola. Puede ser. Puede ir.").contains("^Puede ser")
}

// Sentences that begin alike are the easiest to mix up.
table Opening | text: Str {
  bare        | ""
  condition   | "Si "
  accented    | "Quizá "
}

table Ending | text: Str {
  period     | ". "
  question   | "? "
  line       | "\n"
}

data Sentence { opening: Opening, ending: Ending }
type Edit = insert(Sentence) | delete | add_subject | add_to_end

// Each sentence has one "puede", and a name that tells it from the others.
fn Sentence.text(self, name: Str) -> Text { "{@opening.text}puede {name}{@ending.text}" }

fn answer_for(sentence: Str) -> Answer { :reader(shared(sentence, sentence)) }

fn answered(sentences: [Text], has_answer: fn(Str) -> Answer?) -> Draft {
  var draft = Draft {}
  for sentence in sentences {
    start = draft.text.size + sentence.cut_text("puede").0.size
    if has_answer(sentence) is some(answer) { draft.answers[start] = answer }
    draft.text.add(sentence)
  }

  draft
}

test "an edit to one sentence leaves the answers of the others on their own words" (
  first: Sentence,
  others: List<Sentence>,
  place: u8,
  change: Edit,
  caret: u8,
) {
  all = [first] + others
  before = List.filled_by(all.size, index => all[index].text("{index}x{index}"))
  at = Int(place) % before.size

  var after = copy before
  match change {
    :insert(sentence) => after.insert(at, sentence.text("nueva"))
    :delete => _ = after.remove(at)
    :add_subject => after[at] = "Ana {before[at]}"
    :add_to_end => after[at] = before[at].replace("puede", "puede venir")
  }

  expected =
    answered(after, sentence => if before.has(sentence) { answer_for(sentence) } else { none })

  draft = answered(before, sentence => answer_for(sentence))
  expect draft.edited(expected.text, caret) == expected
}

test "an answer stays when a sentence that begins the same way is put before its own" {
  expect after_edit("Hola. ^Puede ir.", "Hola. Puede ser. Puede ir.")
    == "Hola. Puede ser. ^Puede ir."
}

fn numbered(sentences: [Sentence], name: Str) -> List<Text> {
  List.filled_by(sentences.size, index => sentences[index].text("{name}{index}"))
}

test "however much an edit replaces, the answers before and after it stay on their own words" (
  head: List<Sentence>,
  removed: List<Sentence>,
  inserted: List<Sentence>,
  tail: List<Sentence>,
  filler_size: u8,
  caret: u8,
) {
  (before, after) = (numbered(head, "antes"), numbered(tail, "después"))
  (old_filler, new_filler) = ("{"o".repeat(filler_size)}\n", "{"a".repeat(filler_size)}!")
  draft = answered(before + [old_filler] + numbered(removed, "vieja") + after, sentence => {
    if sentence == old_filler { none } else { answer_for(sentence) }
  })

  expected = answered(before + [new_filler] + numbered(inserted, "nueva") + after, sentence => {
    if (before + after).has(sentence) { answer_for(sentence) } else { none }
  })

  expect draft.edited(expected.text, caret) == expected
}

test "an answer stays when the edit starts or ends with its sentence's boundary" {
  boundary = each(".", "!", "?", "\n", " \n\n")
  for pasted in ["", "Hola", "Si puede ser. Hola, Ana. Puede ir. Chau"] {
    for replaced in ["", "{boundary}Fin. Adiós"] {
      expect after_edit("Si ^puede{replaced}", "Si puede{boundary}{pasted}")
        == "Si ^puede{boundary}{pasted}"
    }

    for replaced in ["", "Sí. Bien{boundary}"] {
      expect after_edit("{replaced}Si ^puede", "{pasted}{boundary}Si puede")
        == "{pasted}{boundary}Si ^puede"
    }
  }
}

// All of these read alike, so only the caret says which came or went.
test "identical sentences keep their own answers" (
  head: List<Bool>,
  removed: List<Bool>,
  inserted: u8,
  tail: List<Bool>,
) {
  sentence = "Puede ir. "
  var draft = Draft {}
  for index, has_answer in head + removed + tail {
    if has_answer { draft.answers[draft.text.size] = answer_for("{index}") }
    draft.text.add(sentence)
  }

  caret = (head.size + Int(inserted % 4)) * sentence.size
  text = sentence.repeat(head.size + Int(inserted % 4) + tail.size)
  kept = draft.edited(text, caret).answers
  for start, answer in draft.answers {
    if start < head.size * sentence.size { expect kept.get(start) == answer }
    if start >= (head.size + removed.size) * sentence.size {
      expect kept.get(start + text.size - draft.text.size) == answer
    }
  }
}
