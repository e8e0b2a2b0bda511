import ./conversion { Verdict, convert, whole_text }
import ./grammar/address { Address }
import ./grammar/gender { Gender }
import ./grammar/helpers { known_words }
import ./helpers as page { unasked }

test "however a sentence is laid out, its words are converted or asked about" {
  lead = each("", "\t", "    ", "        ")
  for marker in ["", "- ", "* ", "• ", "1. ", "12) ", "b) ", "$ 500. "] {
    for ending in ["", ".", ";", " (anexo A);", "?"] {
      for sentence in ["Avisame", "¿Podés venir", "Ayer pediste más"] {
        line = "{lead}{marker}{sentence}{ending}"
        message = "Hola:\n\n{line}\n{line}"
        words = convert(known_words, message, :usted, Map())
        expect (message, words.count(word => word.is_changed() or word.verdict is :asked))
          == (message, 2)
      }
    }
  }
}

test "a line that's laid out as code isn't converted unasked, even if it reads like a sentence" {
  message = each(
    "Ejecutar:\n\n    Make vos\n    Echo tu",
    "Ejecutar:\n    make vos",
    "Ejecutar:\n\n    Usuarios:\n    - vos\n    - tu",
    "$ 7z x vos",
    "Print (a, vos);",
  )
  expect unasked(message) == message
}

const vocabulary: List<Text> = [
  "se", "te", "lo", "la", "le", "su", "no", "a", "que", "con", "el", "usted", "Ud.", "vos", "puede",
  "va", "está", "preocupe", "avisa", "llamo", "podés", "pruebas", "creas", "escribí", "reunirse",
  "llamarte", "dígaselo", "AVISAME", "podes", "Ana", ",", ".", "\n", "¿", "\"", "«", "»", "`", "🙂",
]

// The whole message is converted again after each answer.
type Picks = List<u8> where it.size <= 200

test "any message can be answered to its end, one question at a time" (
  picks: Picks,
  target: Address,
  accepts: Bool,
) {
  set_time_limit(120s)
  message = picks.map(pick => vocabulary[Int(pick) % vocabulary.size]).join(" ")
  var answers: Answers = Map()
  var words = convert(known_words, message, target, answers)
  while open_questions(words).first() is some(start) {
    question = question_at(words, start) else panic("an open question can't be shown")
    answer: Answer = if accepts { :reader(question.mention.meanings[0].forms) } else { :leave }
    for at, each_answer in question.spread(answer) { answers[at] = each_answer }
    expected = open_questions(words).filter(other => other != start)
    words = convert(known_words, message, target, answers)
    expect open_questions(words) == expected
  }
}

// What's typed, and how it has to end up for a woman. For a man, each "la" is a "lo".
table Phrase | typed: Str            | for_her: Str {
  familiar   | "te llamo"            | "la llamo"
  article    | "te espero el jueves" | "la espero el jueves"
  attached   | "un gusto saludarte"  | "un gusto saludarla"
  other_verb | "te agrego"           | "la agrego"
  indirect   | "te aviso"            | "le aviso"
  to_him     | "lo invito"           | "la invito"
  to_her     | "Ana la escucha"      | "Ana la escucha"
  impersonal | "se lo espera"        | "se la espera"
  after_al   | "al contactarlo"      | "al contactarla"
  gerund     | "sigo esperándola"    | "sigo esperándola"
  far_off    | "lo acabo de atender" | "la acabo de atender"
}

type Phrases = List<Phrase> where it.size <= 12

// Says of each word that's asked about that it's the reader, as a direct object.
fn answer_all(message: Str, edit answers: Answers, gender: Gender) -> Text {
  loop {
    words = convert(known_words, message, :usted, answers, gender: gender)
    start = open_questions(words).first() else return whole_text(words)
    question = question_at(words, start) else panic("an open question can't be shown")
    meaning = question.mention.meanings.first_where(it => it.gloss.starts_with("direct"))
      else panic("only lo and la are left to ask about")
    for at, answer in question.spread(:reader(meaning.forms)) { answers[at] = answer }
  }
}

test "a letter that's passed from client to client ends up with each one's gender" (
  phrases: Phrases,
  genders: List<Gender>,
) {
  set_time_limit(120s)
  message = phrases.map(phrase => phrase.typed).join(", ")
  for_her = phrases.map(phrase => phrase.for_her).join(", ")
  var answers: Answers = Map()
  for gender in genders {
    text = answer_all(message, edit answers, gender)
    if gender == :woman { expect text == for_her }
    if gender == :man {
      expect text == for_her.replace("la ", "lo ").replace("rla", "rlo").replace("dola", "dolo")
    }
  }
}

fn verdict_and_advice(message: Str, target: Address) -> (Verdict, Advice?) {
  words = convert(known_words, message, target, Map())
  question = question_at(words, 0) else panic("the first word can't be clicked")
  (question.word.verdict, question.advice(target))
}

test "the advice goes by how each choice reads, so it may differ from the verdict" {
  expect verdict_and_advice("puede", :usted) is (:moot, some(:same_either_way))
  expect verdict_and_advice("podes", :vos) is (:moot, some(:only_if_reader))
  expect verdict_and_advice("puede", :vos) is (:asked, some(:only_if_reader))
  expect verdict_and_advice("te llamo", :usted) is (:asked, some(:choose_a_meaning))
  expect verdict_and_advice("te llamo", :tu) is (:settled(_), some(:same_either_way))
  expect verdict_and_advice("podés", :tu) is (:settled(_), none)
}
