import ./conversion { convert }
import ./grammar/address { Address, shared }
import ./grammar/helpers { known_words }
import ./helpers as page { checks_in, named, unasked }

// The message has to stay as typed, and name just the words that are converted in the prose.
fn expect_named_as_in(prose: Str, message: Str, target: Address) {
  changed = convert(known_words, prose, target, Map()).filter(word => word.is_changed())
  expect (message, named(message, target)) == (message, changed.map(word => word.piece.span.text))
  expect unasked(message, target) == message
}

table Hiding         | before: Str       | after: Str {
  straight           | "El plan \""      | ""
  angle              | "El plan «Pro. "  | ""
  curly              | "El plan “Pro.\n" | "\n\nChau."
  low                | "„"               | ""
  two_marks          | "«a “b "          | ""
  mark_in_reply      | "> \"vos\n"       | ""
  mark_in_quotation  | "«vos “vos» "     | ""
  mark_in_block      | "    vos «vos\n"  | ""
  mark_in_statement  | "x = «a\n"        | ""
  backtick           | "Va ` "           | ""
  backticks          | "Va ``"           | ""
  fence              | "```js\nx\n\n"    | ""
  fence_not_closed   | "```\na ``` b\n"  | ""
  tildes             | "~~~\nx\n\n"      | ""
  assignment         | "Total = 500, "   | ""
  command_line       | "$ x, "           | ""
  comment            | "// "             | ""
  brace              | ""                | " \{"
  call               | "x, "             | " (a);"
  after_quotation    | "«vos\nx = 1» "   | ""
  statement_in_fence | "```\nx = 1, "    | ""
}

table Phrase  | text: Str {
  vos_command | "avisame"
  tu_command  | "fíjate"
  formal      | "dígamelo"
  present     | "si podés"
  te          | "te aviso"
  unclear_te  | "te llamo"
  con         | "con vos"
  possessive  | "tu clave"
  third       | "puede"
  noun        | "las pruebas"
  name        | "en Avisame"
  hasty       | "podrias"
  flag        | "docker -ti"
  unlisted    | "deployá"
  quoted      | "y ‹avisame›"
  address     | "https://coop.ar/tu/cuenta"
  identifier  | "avisame()"
}

type Phrases = List<Phrase> where it.size <= 12

test "a guess names just the words that would have been converted in prose" (
  phrases: Phrases,
  target: Address,
) {
  prose = phrases.map(phrase => phrase.text).join(", ")
  for hiding in Hiding.all {
    expect_named_as_in(prose, "{hiding.before}{prose}{hiding.after}", target)
  }
}

test "words that are run together are named just if they'd be converted apart" {
  (joint, spaced) = each(("/", " "), ("-", " "), (".", ". "), (":", ": "))
  target = each(Address.all)
  words = ["avisame", "dígame", "puedes", "vos", "tu", "cuenta", "pruebas", "tenes", "12"]
  for first in words {
    for second in words {
      expect_named_as_in("y {first}{spaced}{second} ya", "y {first}{joint}{second} ya", target)
    }
  }
}

test "addresses, and other code and quotations, name nothing" {
  message = each(
    "https://coop.ar/tu/cuenta",
    "(www.tu-tienda.example/avisame)",
    "coop.ar/tu/cuenta",
    "tu-tienda.com.mx",
    "tu-tienda.com/vos?de=https://coop.ar",
    "localhost:8080/avisame",
    "10.0.0.1/avisame",
    "avisame.ya@tu-tienda.example",
    "mailto:vos@coop.ar",
    "tu_cuenta tuCuenta avisame() --avisame @vos /avisame",
    "«avisame/escribime» y `avisame/escribime`",
    "> x = 1, \"avisame/escribime",
    "    x = 1, avisame/escribime",
    "x = \"avisame\" + `vos`",
    "```\{r}\nx = 1, \"avisame\n```",
    "~~~\navisame\n~~~",
  )
  expect named(message) == []
}

test "a joined word is named beside a capital, an identifier or an address, and on any line" {
  message = each(
    "Hola/Avisame",
    "Gracias.Avisame",
    "Hola--Avisame",
    "Avisame/ ya",
    "Avisame/WhatsApp",
    "Avisame:vos@coop.ar",
    "Avisame.https://coop.ar/vos",
    "Hola\n\tSí. Avisame/chau",
  )
  expect checks_in(message) == [Check { word: "Avisame", reason: :in_guess(:joined_words) }]
}

test "each word has the reason that it wasn't converted" {
  expect checks_in("x = vos/vos «vos\nx = vos\n\n`vos/vos").map(check => check.reason)
    == [
      Grounds.statement,
      :statement,
      :unclosed_quotation,
      :unclosed_quotation,
      :unclosed_code,
      :unclosed_code,
    ].map(grounds => Reason.in_guess(grounds))
}

test "in any guess, a pronoun that's wrong for the client's gender is named" {
  prose = "te llamo, lo espero, la ayudo, saludarlo, gracias por la ayuda"
  (gender, expected) =
    each((Gender.woman, "te lo saludarlo"), (Gender.man, "te la"), (Gender.not_said, ""))
  for hiding in Hiding.all {
    message = "{hiding.before}{prose}{hiding.after}"
    expect unasked(message, gender: gender) == message
    expect (message, named(message, gender: gender).join(" ")) == (message, expected)
  }
}

// What comes before "informado", and whether that's the reader.
table Keeping   | text: Str                              | is_reader: Bool {
  te            | "Te mantendremos"                      | true
  shouted       | "TE MANTENGO"                          | true
  hasty         | "Te mantendre"                         | true
  le            | "Le mantendremos"                      | true
  impersonal    | "Se te mantendrá"                      | true
  auxiliary     | "Te vamos a mantener"                  | true
  participle    | "Te hemos mantenido"                   | true
  gerund        | "Te seguimos manteniendo"              | true
  unlisted      | "Te procuramos mantener"               | true
  aside         | "Te vamos, toda la semana, a mantener" | true
  attached      | "Queremos mantenerte"                  | true
  formal        | "Sigo manteniéndole"                   | true
  earlier_verb  | "Perdón por no haberte mantenido"      | true
  reflexive     | "Si te mantenés"                       | true
  command       | "Mantenete"                            | true
  usted_command | "Manténgase"                           | true
  no_pronoun    | "Mantengo"                             | false
  writer        | "Si me mantenés"                       | false
  to_writer     | "Manteneme"                            | false
  on_writer     | "Te pido mantenerme"                   | false
  far_writer    | "Te pido que me puedas mantener"       | false
  third_command | "Mantenelo"                            | false
  someone_else  | "El equipo se mantiene"                | false
  other_verb    | "Te aviso que mantengo"                | false
  last_sentence | "Te aviso. Hay que mantener"           | false
  not_straight  | "Te mantengo,"                         | false
  not_mantener  | "Te tengo"                             | false
}

test "informado is named just if it's the other gender's, and mantener's pronoun is the reader" {
  (word, suits) = each(
    ("informado", Gender.man),
    ("informada", Gender.woman),
    ("INFORMADO", Gender.man),
    ("Informada", Gender.woman),
  )
  for keeping in Keeping.all {
    for gender in Gender.all {
      for message in ["{keeping.text} {word}.", "{keeping.text} *{word}* de todo"] {
        is_due = keeping.is_reader and gender != suits and gender != :not_said
        expect (message, named(message, gender: gender))
          == (message, if is_due { [word] } else { [] })
        expect unasked(message, gender: gender).contains(word)
      }
    }
  }
}

test "an informado that has its own object isn't the reader's for following a te" {
  expect named("Te pido mantener informado al equipo, y mantener informado a Juan", gender: :woman)
    == []
  expect named("Te escribo para mantener informada la lista", gender: :man) == []
  expect named("Te vamos a mantener informado a diario", gender: :woman) == ["informado"]
}

test "after a pronoun that may be someone else, informado goes by the answer" {
  (message, start, forms) = each(
    ("Lo mantendremos informado", 0, shared("Te", "Lo")),
    ("Lo vamos, sin falta, a mantener informado", 0, shared("Te", "Lo")),
    ("Para mantenerlo informado", 5, shared("mantenerte", "mantenerlo")),
    ("Para poderlo mantener informado", 5, shared("poderte", "poderlo")),
  )
  var answers: Answers = Map()
  expect named(message, gender: :woman, answers: answers) == []
  answers[start] = :reader(forms)
  expect named(message, gender: :woman, answers: answers) == ["informado"]
  expect named(message, gender: :man, answers: answers) == []
  answers[start] = :leave
  expect named(message, gender: :woman, answers: answers) == []
}

test "the client's own pronoun is the reader until it's left as typed, and te even then" {
  var answers: Answers = Map()
  expect named("La mantendremos informado", gender: :woman) == ["informado"]
  expect named("Lo mantendremos informada", gender: :man) == ["informada"]
  expect named("Por no haberla mantenido informado", gender: :woman) == ["informado"]
  answers[0] = :leave
  expect named("Le mantendremos informado", gender: :woman, answers: answers) == []
  expect named("Te mantendremos informado", gender: :woman, answers: answers) == ["informado"]
}
