import ./conversion { convert, whole_text }
import ./grammar/address { Address }
import ./grammar/helpers { known_words }

test "however a sentence is laid out, its words are converted or asked about" {
  lead = each("", "\t", "    ", "        ")
  for marker in ["", "- ", "* ", "• ", "1. ", "12) ", "b) ", "$ 500. "] {
    for ending in ["", ".", ";", " (anexo A);", "?"] {
      for sentence in ["Avisame", "¿Podés venir", "Ayer pediste más"] {
        line = "{lead}{marker}{sentence}{ending}"
        message = "Hola:\n\n{line}\n{line}"
        words = convert(known_words, message, :usted, Map())
        expect (message, words.count(word => word.is_changed() or is_pressing(word)))
          == (message, 2)
      }
    }
  }
}

test "a line that's laid out as code isn't converted unasked, even if it reads like a sentence" {
  message = each(
    "Ejecutar:\n\n    Make vos\n    Echo tu",
    "Ejecutar:\n    make vos",
    "Ejecutar:\n\n    Usuarios:\n    - vos\n    - tu",
    "$ 7z x vos",
    "Print (a, vos);",
  )
  expect whole_text(convert(known_words, message, :usted, Map())) == message
}

const vocabulary: List<Text> = [
  "se", "te", "lo", "la", "le", "su", "no", "a", "que", "con", "el", "usted", "Ud.", "vos", "puede",
  "va", "está", "preocupe", "avisa", "llamo", "podés", "pruebas", "creas", "escribí", "reunirse",
  "llamarte", "dígaselo", "AVISAME", "podes", "Ana", ",", ".", "\n", "¿", "\"", "«", "»", "`", "🙂",
]

// The whole message is converted again after each answer.
type Picks = List<u8> where it.size <= 200

test "any message can be answered to its end, one question at a time" (
  picks: Picks,
  target: Address,
  accepts: Bool,
) {
  set_time_limit(120s)
  message = picks.map(pick => vocabulary[Int(pick) % vocabulary.size]).join(" ")
  var answers: Answers = Map()
  var words = convert(known_words, message, target, answers)
  while open_questions(words).first() is some(start) {
    question = question_at(words, start) else panic("an open question can't be shown")
    answer: Answer = if accepts { :reader(question.mention.meanings[0].forms) } else { :leave }
    for at, each_answer in question.spread(answer) { answers[at] = each_answer }
    expected = open_questions(words).filter(other => other != start)
    words = convert(known_words, message, target, answers)
    expect open_questions(words) == expected
  }
}
