fn described(forms: [Form]) -> List<Text> {
  forms.map(form => "{form.verb.infinitive} {form.tense.name} {form.person.name}")
}

fn commands(lexicon: Lexicon, word: Str) -> List<Text> {
  lexicon.commands_in(word).map(command => {
    "{command.form.verb.infinitive} {command.form.person.name} {command.pronouns.text()}"
  })
}

test "a word is found under every form that it could be" {
  lexicon = Lexicon()
  expect described(lexicon.forms_of("avisa")) == ["avisar present third", "avisar command tu"]
  expect described(lexicon.forms_of("escribí")) == ["escribir command vos", "escribir preterite yo"]
  expect described(lexicon.forms_of("podás")) == ["poder subjunctive vos"]
  expect lexicon.forms_of("deployás").is_empty()
}

test "the accent tells whose command it is" {
  lexicon = Lexicon()
  expect commands(lexicon, "avisame") == ["avisar vos me"]
  expect commands(lexicon, "avisáme") == ["avisar vos me"]
  expect commands(lexicon, "avísame") == ["avisar tu me"]
  expect commands(lexicon, "avíseme") == ["avisar third me"]
  expect commands(lexicon, "decíselo") == ["decir vos selo"]
  expect commands(lexicon, "ávisame").is_empty()
}

test "pronouns come off infinitives and gerunds" {
  lexicon = Lexicon()
  expect lexicon.infinitive("mandártelo")?.pronouns == Pronouns { first: "te", second: "lo" }
  expect lexicon.infinitive("avisándote")?.bare == "avisando"
  expect lexicon.infinitive("suerte") is none
}
