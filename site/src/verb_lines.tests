fn refusals(edit added: AddedVerbs, text: Str) -> List<Text> {
  paste(edit added, text).map(line => "{line.number} {line.text}: {line.refusal.name}")
}

test "the good lines are added, blank ones skipped, and the others named" {
  var added = AddedVerbs()
  expect refusals(edit added, "tocar\nforzar like contar\n\navisar\nmedir like contar\nforzar")
    == ["4 avisar: built_in", "5 medir like contar: misfit", "6 forzar: already_added"]
  expect write(added) == "forzar like contar\ntocar"
}

test "a line may have capitals, spare spaces and any line ending" {
  expect write(read(" Equivocarse \r\n\u{a0}\r\nFORZARSE\tLike  Contar\r\n"))
    == "equivocar\nforzar like contar"
}

test "a line that's only nearly right is named" {
  var added = AddedVerbs()
  expect refusals(edit added, "jugar like volar\nforzar like\nforzar como contar\na like contar")
    == [
      "1 jugar like volar: unknown_model",
      "2 forzar like: not_a_word",
      "3 forzar como contar: not_a_word",
      "4 a like contar: wrong_size",
    ]
  expect write(added) == ""
}

const infinitives: List<Text> = [
  "forzar", "regar", "vaciar", "efectuar", "obtener", "suponer", "deshacer", "prevenir", "argüir",
  "reproducir", "añadir", "avisar", "like",
]

test "what's copied reads back the same, and pasting it again changes nothing" (
  picks: List<(u8, Model)>,
) {
  var added = AddedVerbs()
  for (pick, model) in picks {
    _ = added.add(infinitives[Int(pick) % infinitives.size], model)
  }

  text = write(added)
  expect read(text).models == added.models
  expect paste(edit added, text).size == added.models.size and write(added) == text
}
