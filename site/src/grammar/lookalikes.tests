import ./helpers { known_words, reference_lookalikes }

// So a word can't be taken off either list later without failing a test of conversion.
test "every lookalike is used in a sentence of the reference" {
  listed = lookalikes.keys() + rarely_reader.keys()
  expect listed.filter(word => not reference_lookalikes.has(word)) == []
}

test "no built-in verb has an ordinary word" {
  for word in ordinary_words.keys() + ordinary_plurals.keys() {
    is_verb = not known_words.forms_of(word).is_empty()
      or not known_words.commands_in(word).is_empty()
      or known_words.infinitive(word) is not none
    expect (word, is_verb) == (word, false)
  }
}
