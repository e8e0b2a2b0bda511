import ./draft { Answers }
import ./grammar/address { shared }
import ./helpers { named, unasked }

// What comes before "informado", and whether that's the reader.
table Keeping   | text: Str                              | is_reader: Bool {
  te            | "Te mantendremos"                      | true
  shouted       | "TE MANTENGO"                          | true
  hasty         | "Te mantendre"                         | true
  le            | "Le mantendremos"                      | true
  impersonal    | "Se te mantendrá"                      | true
  auxiliary     | "Te vamos a mantener"                  | true
  participle    | "Te hemos mantenido"                   | true
  gerund        | "Te seguimos manteniendo"              | true
  unlisted      | "Te procuramos mantener"               | true
  aside         | "Te vamos, toda la semana, a mantener" | true
  attached      | "Queremos mantenerte"                  | true
  formal        | "Sigo manteniéndole"                   | true
  earlier_verb  | "Perdón por no haberte mantenido"      | true
  reflexive     | "Si te mantenés"                       | true
  command       | "Mantenete"                            | true
  usted_command | "Manténgase"                           | true
  no_pronoun    | "Mantengo"                             | false
  writer        | "Si me mantenés"                       | false
  to_writer     | "Manteneme"                            | false
  on_writer     | "Te pido mantenerme"                   | false
  far_writer    | "Te pido que me puedas mantener"       | false
  third_command | "Mantenelo"                            | false
  someone_else  | "El equipo se mantiene"                | false
  other_verb    | "Te aviso que mantengo"                | false
  last_sentence | "Te aviso. Hay que mantener"           | false
  not_straight  | "Te mantengo,"                         | false
  not_mantener  | "Te tengo"                             | false
}

test "informado is named just if it's the other gender's, and mantener's pronoun is the reader" {
  (word, suits) = each(
    ("informado", Gender.man),
    ("informada", Gender.woman),
    ("INFORMADO", Gender.man),
    ("Informada", Gender.woman),
  )
  for keeping in Keeping.all {
    for gender in Gender.all {
      for message in ["{keeping.text} {word}.", "{keeping.text} *{word}* de todo"] {
        is_due = keeping.is_reader and gender != suits and gender != :not_said
        expect (message, named(message, gender: gender))
          == (message, if is_due { [word] } else { [] })
        expect unasked(message, gender: gender).contains(word)
      }
    }
  }
}

test "an informado that has its own object isn't the reader's for following a te" {
  expect named("Te pido mantener informado al equipo, y mantener informado a Juan", gender: :woman)
    == []
  expect named("Te escribo para mantener informada la lista", gender: :man) == []
  expect named("Te vamos a mantener informado a diario", gender: :woman) == ["informado"]
}

test "after a pronoun that may be someone else, informado goes by the answer" {
  (message, start, forms) = each(
    ("Lo mantendremos informado", 0, shared("Te", "Lo")),
    ("Lo vamos, sin falta, a mantener informado", 0, shared("Te", "Lo")),
    ("Para mantenerlo informado", 5, shared("mantenerte", "mantenerlo")),
    ("Para poderlo mantener informado", 5, shared("poderte", "poderlo")),
  )
  var answers: Answers = Map()
  expect named(message, gender: :woman, answers: answers) == []
  answers[start] = :reader(forms)
  expect named(message, gender: :woman, answers: answers) == ["informado"]
  expect named(message, gender: :man, answers: answers) == []
  answers[start] = :leave
  expect named(message, gender: :woman, answers: answers) == []
}

test "the client's own pronoun is the reader until it's left as typed, and te even then" {
  var answers: Answers = Map()
  expect named("La mantendremos informado", gender: :woman) == ["informado"]
  expect named("Lo mantendremos informada", gender: :man) == ["informada"]
  expect named("Por no haberla mantenido informado", gender: :woman) == ["informado"]
  answers[0] = :leave
  expect named("Le mantendremos informado", gender: :woman, answers: answers) == []
  expect named("Te mantendremos informado", gender: :woman, answers: answers) == ["informado"]
}
