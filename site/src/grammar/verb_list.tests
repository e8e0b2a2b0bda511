import ./accents { unaccented }
import ./address { conjugate, shared }
import ./conjugation { Object, Tense }
import ./helpers { reference_verbs }

test "the reference has a row for each verb" {
  expect verbs.map(verb => verb.infinitive) == reference_verbs.map(verb => verb.infinitive)
}

test "every verb is conjugated as the reference has it" {
  for index, verb in verbs {
    reference = reference_verbs[index]
    for tense in Tense.all { expect conjugate(verb, tense) == reference.forms(tense) }

    expect verb.form(:preterite, :yo) == reference.preterite[0]
    expect verb.form(:preterite, :they) == reference.preterite[3]
    expect verb.gerund() == reference.gerund
    expect verb.past_participle() == reference.participle
  }
}

test "every command takes the accent that the reference gives it with a pronoun" {
  for index, verb in verbs {
    expect conjugate(verb, :command)?.attach(shared("me", "me"))
      == reference_verbs[index].command_with_me
  }
}

table object_column(object: Object) -> Str {
  :indirect => "le"
  :direct   => "lo"
  else      => "?"
}

test "every verb takes the object that the reference gives it" {
  for index, verb in verbs {
    expect (verb.infinitive, Text(object_column(verb.object)))
      == (verb.infinitive, reference_verbs[index].object)
  }
}

test "a colloquial subjunctive's stem ends as the reference's subjunctive does" {
  for index, verb in verbs {
    (word, standard) = (verb.colloquial_subjunctive(), reference_verbs[index].subjunctive[0])
    expect (word, unaccented(word).last_bytes(3)) == (word, unaccented(standard).last_bytes(3))
  }
}
