import ./helpers { known_words }

fn described(forms: [Form]) -> List<Text> {
  forms.map(form => "{form.verb.infinitive} {form.tense.name} {form.person.name}")
}

fn commands(word: Str) -> List<Text> {
  known_words.commands_in(word).map(command => {
    "{command.form.verb.infinitive} {command.form.person.name} {command.pronouns.text()}"
  })
}

test "a word is found under every form that it could be" {
  expect described(known_words.forms_of("avisa")) == ["avisar present third", "avisar command tu"]
  expect described(known_words.forms_of("escribí"))
    == ["escribir command vos", "escribir preterite yo"]
  expect described(known_words.forms_of("podás")) == ["poder subjunctive vos"]
  expect known_words.forms_of("deployás").is_empty()
}

test "the accent tells whose command it is" {
  expect commands("avisame") == ["avisar vos me"]
  expect commands("avisáme") == ["avisar vos me"]
  expect commands("avísame") == ["avisar tu me"]
  expect commands("avíseme") == ["avisar third me"]
  expect commands("decíselo") == ["decir vos selo"]
  expect commands("ávisame").is_empty()
}

test "pronouns come off infinitives and gerunds" {
  expect known_words.infinitive("mandártelo")?.pronouns == Pronouns { first: "te", second: "lo" }
  expect known_words.infinitive("avisándote")?.bare == "avisando"
  expect known_words.infinitive("suerte") is none
}

test "se and esta aren't taken for verbs" {
  expect known_words.forms_of(each("se", "esta")).is_empty()
}
