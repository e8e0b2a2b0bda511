import ./conversion { convert, whole_text }
import ./grammar/address { Forms }
import ./grammar/helpers { known_words }
import ./grammar/lexicon { Lexicon }
import ./helpers as page { waits }
import ./reading/pieces { read }

// The main address, and then the strays.
fn mix(lexicon: Lexicon, message: Str, expected: Address, answers: Answers = Map()) -> Text {
  pieces = read(lexicon, message)
  main = main_address(pieces.filter_map(piece => usage(piece, answers)), expected)
  found = pieces.filter(piece => usage(piece, answers) is some(it) and it.strays_from(main))
  "{main.label}: {found.map(piece => piece.span.text).join(" ")}"
}

test "the strays are the words that differ from most of the message" {
  lexicon = Lexicon()
  expect mix(lexicon, "Si podés o puedes, fijate y avíseme", :usted) == "vos: puedes avíseme"
  expect mix(lexicon, "te aviso cuando puedas", :usted) == "vos: "
  expect mix(lexicon, "te aviso si puedes", :vos) == "tú: "
  expect mix(lexicon, "", :usted) == "usted: "
}

test "a tie goes to the client" {
  lexicon = Lexicon()
  expect mix(lexicon, "podés, puedes", :tu) == "tú: podés"
  expect mix(lexicon, "podés, puedes", :vos) == "vos: puedes"
}

test "an uncertain word strays only once it's known to be about the reader" {
  lexicon = Lexicon()
  var answers: Answers = Map()
  expect mix(lexicon, "puede, fijate, avisame", :vos, answers) == "vos: "
  answers[0] = :reader(Forms { vos: "podés", tu: "puedes", usted: "puede" })
  expect mix(lexicon, "puede, fijate, avisame", :vos, answers) == "vos: puede"
  answers[0] = :leave
  expect mix(lexicon, "puede, fijate, avisame", :vos, answers) == "vos: "
}

const phrases: List<Text> = [
  "avisame", "Fíjate", "DÍGAMELO", "si podés", "si tienes", "no te olvides", "te aviso", "te llamo",
  "te lo mando", "quería contarte", "con vos", "contigo", "para ti", "de Ud.", "usted", "tú",
  "tu clave", "su clave", "puede", "no se preocupe", "las pruebas", "«podés»",
]

type Picks = List<u8> where it.size <= 20

test "once its questions are answered, a converted message has no strays" (
  picks: Picks,
  target: Address,
) {
  message = picks.map(pick => phrases[Int(pick) % phrases.size]).join(", ")
  var answers: Answers = Map()
  for word in convert(known_words, message, target, Map()) {
    if waits(word) and word.piece.mention is some(mention) {
      answers[word.piece.span.start] = :reader(mention.meanings[0].forms)
    }
  }

  converted = whole_text(convert(known_words, message, target, answers))
  expect (converted, mix(known_words, converted, target)) == (converted, "{target.label}: ")
  expect whole_text(convert(known_words, converted, target, Map())) == converted
}
