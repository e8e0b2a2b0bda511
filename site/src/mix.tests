import ./conversion { convert, whole_text }
import ./grammar/address { Forms }
import ./grammar/helpers { known_words }
import ./helpers as page { unasked, waits }
import ./reading/pieces { read }

// The main address, and then the strays.
fn mix(message: Str, expected: Address, answers: Answers = Map()) -> Text {
  pieces = read(known_words, message)
  main = main_address(pieces.filter_map(piece => usage(piece, answers)), expected)
  found = pieces.filter(piece => usage(piece, answers) is some(it) and it.strays_from(main))
  "{main.label}: {found.map(piece => piece.span.text).join(" ")}"
}

test "the strays are the words that differ from most of the message" {
  expect mix("Si podés o puedes, fijate y avíseme", :usted) == "vos: puedes avíseme"
  expect mix("te aviso cuando puedas", :usted) == "vos: "
  expect mix("te aviso si puedes", :vos) == "tú: "
  expect mix("", :usted) == "usted: "
}

test "a tie goes to the client" {
  expect mix("podés, puedes", :tu) == "tú: podés"
  expect mix("podés, puedes", :vos) == "vos: puedes"
}

test "an uncertain word strays only once it's known to be about the reader" {
  var answers: Answers = Map()
  expect mix("puede, fijate, avisame", :vos, answers) == "vos: "
  answers[0] = :reader(Forms { vos: "podés", tu: "puedes", usted: "puede" })
  expect mix("puede, fijate, avisame", :vos, answers) == "vos: puede"
  answers[0] = :leave
  expect mix("puede, fijate, avisame", :vos, answers) == "vos: "
}

const phrases: List<Text> = [
  "avisame", "Fíjate", "DÍGAMELO", "si podés", "si tienes", "no te olvides", "te aviso", "te llamo",
  "te lo mando", "quería contarte", "con vos", "contigo", "para ti", "de Ud.", "usted", "tú",
  "tu clave", "su clave", "puede", "no se preocupe", "las pruebas", "«podés»",
]

type Picks = List<u8> where it.size <= 20

test "once its questions are answered, a converted message has no strays" (
  picks: Picks,
  target: Address,
) {
  message = picks.map(pick => phrases[Int(pick) % phrases.size]).join(", ")
  var answers: Answers = Map()
  for word in convert(known_words, message, target, Map()) {
    if waits(word) and word.piece.mention is some(mention) {
      answers[word.piece.span.start] = :reader(mention.meanings[0].forms)
    }
  }

  converted = whole_text(convert(known_words, message, target, answers))
  expect (converted, mix(converted, target)) == (converted, "{target.label}: ")
  expect unasked(converted, target) == converted
}
