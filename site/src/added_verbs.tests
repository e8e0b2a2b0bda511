import ./helpers { made_up_verbs }

fn refusal_of(typed: Str, model: Model = :regular) -> Refusal? {
  AddedVerbs().refusal(tidied(typed), model)
}

test "capitals, outer spaces and a final -se are dropped" {
  expect tidied(" Equivocarse ") == "equivocar"
  expect tidied("\u{a0}AN\u{303}ADIRSE\t") == "añadir"
  expect tidied("coser") == "coser"
}

test "an infinitive is one word of 4 to 30 Spanish letters that ends in -ar, -er or -ir" {
  for typed in ["amar", "coser", "añadir", "argüir", "{"a".repeat(28)}arse", "{"ñ".repeat(28)}ar"] {
    expect (typed, refusal_of(typed)) == (typed, none)
  }

  for typed in ["hacer clic", "re-crear", "tocar2", "forçar", "тocar", "tocar se"] {
    expect (typed, refusal_of(typed)) == (typed, some(:not_a_word))
  }

  for typed in ["", "ar", "ñar", "marse", "{"a".repeat(29)}ar"] {
    expect (typed, refusal_of(typed)) == (typed, some(:wrong_size))
  }

  for typed in ["deploy", "tocá", "freír", "tocarsese"] {
    expect (typed, refusal_of(typed)) == (typed, some(:wrong_ending))
  }
}

test "a verb that's already known is refused, and keeps its model" {
  expect refusal_of(each("avisar", "avisarse", "Dar", "irse")) == :built_in
  var added = AddedVerbs()
  expect added.add("forzar", :contar) is none
  expect added.add("forzar", :regular) == :already_added
  expect added.alphabetical() == [("forzar", :contar)]
}

test "only an added verb can be given another model, and only one that fits" {
  expect refusal_of("medir", :contar) == :misfit
  var added = AddedVerbs()
  expect added.add("medir", :sentir) is none
  added.remodel("medir", :pedir)
  added.remodel("medir", :contar)
  added.remodel("contar", :regular)
  expect added.alphabetical() == [("medir", :pedir)]
}

test "a 301st verb is refused until one is removed" {
  var added = AddedVerbs()
  for infinitive in made_up_verbs { expect added.add(infinitive, :regular) is none }
  expect added.add("tocar", :regular) == :full
  added.remove(made_up_verbs[0])
  expect added.add("tocar", :regular) is none and added.models.size == 300
}

test "verbs are in the order of a Spanish dictionary" {
  var added = AddedVerbs()
  in_order: List<Text> = ["anular", "añadir", "apagar", "argüir", "argumentar"]
  for infinitive in in_order.reversed() { _ = added.add(infinitive, :regular) }
  expect added.conjugated().map(verb => verb.infinitive) == in_order
}
