import ./grammar/helpers as grammar { known_words }
import ./helpers { checks_in, named, unasked }

// The message has to stay as typed, and name just the words that are converted in the prose.
fn expect_named_as_in(prose: Str, message: Str, target: Address) {
  changed = convert(known_words, prose, target, Map()).filter(word => word.is_changed())
  expect (message, named(message, target)) == (message, changed.map(word => word.piece.span.text))
  expect unasked(message, target) == message
}

table Hiding         | before: Str       | after: Str {
  straight           | "El plan \""      | ""
  angle              | "El plan «Pro. "  | ""
  curly              | "El plan “Pro.\n" | "\n\nChau."
  low                | "„"               | ""
  two_marks          | "«a “b "          | ""
  mark_in_reply      | "> \"vos\n"       | ""
  mark_in_quotation  | "«vos “vos» "     | ""
  mark_in_block      | "    vos «vos\n"  | ""
  mark_in_statement  | "x = «a\n"        | ""
  backtick           | "Va ` "           | ""
  backticks          | "Va ``"           | ""
  fence              | "```js\nx\n\n"    | ""
  fence_not_closed   | "```\na ``` b\n"  | ""
  tildes             | "~~~\nx\n\n"      | ""
  assignment         | "Total = 500, "   | ""
  command_line       | "$ x, "           | ""
  comment            | "// "             | ""
  brace              | ""                | " \{"
  call               | "x, "             | " (a);"
  after_quotation    | "«vos\nx = 1» "   | ""
  statement_in_fence | "```\nx = 1, "    | ""
}

table Phrase  | text: Str {
  vos_command | "avisame"
  tu_command  | "fíjate"
  formal      | "dígamelo"
  present     | "si podés"
  te          | "te aviso"
  unclear_te  | "te llamo"
  con         | "con vos"
  possessive  | "tu clave"
  third       | "puede"
  noun        | "las pruebas"
  name        | "en Avisame"
  hasty       | "podrias"
  flag        | "docker -ti"
  unlisted    | "deployá"
  quoted      | "y ‹avisame›"
  address     | "https://coop.ar/tu/cuenta"
  identifier  | "avisame()"
}

type Phrases = List<Phrase> where it.size <= 12

test "a guess names just the words that would have been converted in prose" (
  phrases: Phrases,
  target: Address,
) {
  prose = phrases.map(phrase => phrase.text).join(", ")
  for hiding in Hiding.all {
    expect_named_as_in(prose, "{hiding.before}{prose}{hiding.after}", target)
  }
}

test "words that are run together are named just if they'd be converted apart" {
  (joint, spaced) = each(("/", " "), ("-", " "), (".", ". "), (":", ": "))
  target = each(Address.all)
  words = ["avisame", "dígame", "puedes", "vos", "tu", "cuenta", "pruebas", "tenes", "12"]
  for first in words {
    for second in words {
      expect_named_as_in("y {first}{spaced}{second} ya", "y {first}{joint}{second} ya", target)
    }
  }
}

test "addresses, and other code and quotations, name nothing" {
  message = each(
    "https://coop.ar/tu/cuenta",
    "(www.tu-tienda.example/avisame)",
    "coop.ar/tu/cuenta",
    "tu-tienda.com.mx",
    "tu-tienda.com/vos?de=https://coop.ar",
    "localhost:8080/avisame",
    "10.0.0.1/avisame",
    "avisame.ya@tu-tienda.example",
    "mailto:vos@coop.ar",
    "tu_cuenta tuCuenta avisame() --avisame @vos /avisame",
    "«avisame/escribime» y `avisame/escribime`",
    "> x = 1, \"avisame/escribime",
    "    x = 1, avisame/escribime",
    "x = \"avisame\" + `vos`",
    "```\{r}\nx = 1, \"avisame\n```",
    "~~~\navisame\n~~~",
  )
  expect named(message) == []
}

test "a joined word is named beside a capital, an identifier or an address, and on any line" {
  message = each(
    "Hola/Avisame",
    "Gracias.Avisame",
    "Hola--Avisame",
    "Avisame/ ya",
    "Avisame/WhatsApp",
    "Avisame:vos@coop.ar",
    "Avisame.https://coop.ar/vos",
    "Hola\n\tSí. Avisame/chau",
  )
  expect checks_in(message) == [Check { word: "Avisame", reason: :in_guess(:joined_words) }]
}

test "each word has the reason that it wasn't converted" {
  expect checks_in("x = vos/vos «vos\nx = vos\n\n`vos/vos").map(check => check.reason)
    == [
      Grounds.statement,
      :statement,
      :unclosed_quotation,
      :unclosed_quotation,
      :unclosed_code,
      :unclosed_code,
    ].map(grounds => Reason.in_guess(grounds))
}

test "in any guess, a pronoun that's wrong for the client's gender is named" {
  prose = "te llamo, lo espero, la ayudo, saludarlo, gracias por la ayuda"
  (gender, expected) =
    each((Gender.woman, "te lo saludarlo"), (Gender.man, "te la"), (Gender.not_said, ""))
  for hiding in Hiding.all {
    message = "{hiding.before}{prose}{hiding.after}"
    expect unasked(message, gender: gender) == message
    expect (message, named(message, gender: gender).join(" ")) == (message, expected)
  }
}
