import ../conversion { convert, whole_text }
import ../draft { Answers }
import ../grammar/accents { attach }
import ../grammar/address { Address }
import ../grammar/conjugation { Person, Tense }
import ../grammar/helpers as grammar { hastily, known_words, reference_verbs }
import ../grammar/verb_list { verbs }
import ../helpers { marked, named, ten_verbs, to_her, to_him, unasked }

// Whatever may follow a pronoun in its sentence, and what it is to the rule.
type Role = mark | other_word | one_of_ten | bare_one_of_ten

table Part   | text: Str       | role: Role {
  comma      | ","             | :mark
  colon      | ":"             | :mark
  dash       | " —"            | :mark
  bracket    | " ("            | :mark
  emoji      | " 🙂"           | :mark
  dots       | "... pues"      | :other_word
  wrapped    | "\npronto"      | :other_word
  adverb     | " re"           | :other_word
  link       | " a"            | :other_word
  clause     | " y"            | :other_word
  verb       | " revisamos"    | :other_word
  infinitive | " revisar"      | :other_word
  name       | " Ana"          | :other_word
  number     | " 1.200"        | :other_word
  quotation  | " «Sí. No»"     | :other_word
  conjugated | " esperamos"    | :one_of_ten
  familiar   | " llamás"       | :one_of_ten
  hasty      | " ayudare"      | :one_of_ten
  command    | " llámeme"      | :one_of_ten
  attached   | " invitarnos"   | :one_of_ten
  bare       | " contactar"    | :bare_one_of_ten
  gerund     | " *atendiendo*" | :bare_one_of_ten
  participle | " SALUDADO"     | :bare_one_of_ten
}

type Parts = List<Part> where it.size <= 8

fn is_asked(message: Str, gender: Gender) -> Bool {
  marked(known_words, message, gender: gender).starts_with("[")
}

test "a pronoun asks just if one of the ten verbs is in its next two words, or bare in its sentence" (
  parts: Parts,
) {
  words = parts.map(part => part.role).filter(role => role != :mark)
  is_due = words.has(:bare_one_of_ten) or words[..min(2, words.size)].has(:one_of_ten)
  rest = parts.map(part => part.text).join("")
  for ending in ["", ". Quiero llamar", "? Llamo", "! ¿Llamar?", "\nLlamar", "\n\nllamar"] {
    // A lo that's alone at the end of a line is taken to go on, as in "LO\nESPERO".
    hosts: List<Text> = ["haber", "pudiéndo", "haciendo", "habérse"]
      + if parts.is_empty() { [] } else { [""] }
    for host in hosts {
      message = "{host}lo{rest}{ending}"
      expect (message, is_asked(message, :woman)) == (message, is_due)
      expect (message, is_asked(message, :man) or is_asked(message, :not_said)) == (message, false)
      if host.is_empty() { continue }
      expect (message, is_asked("{host}la{rest}{ending}", :man)) == (message, is_due)
    }
  }
}

test "a pronoun on any verb asks before each of the ten verbs, and before no other" {
  for verb in reference_verbs {
    for message in [
      "lo, ya {verb.preterite[0]}",
      "lo digo, Sra. Paz, para {verb.infinitive}",
      "serlo es estar siempre {verb.gerund}",
      "tenerlo muy bien {verb.participle}",
    ] {
      expect (message, is_asked(message, :woman)) == (message, ten_verbs.has(verb.infinitive))
    }

    feminine = "tenerla muy bien {verb.participle.trim_suffix("o")}a"
    expect (feminine, is_asked(feminine, :man)) == (feminine, ten_verbs.has(verb.infinitive))
    for host in [verb.infinitive, verb.stressed_hosts()[1]] {
      expect is_asked("{host}lo a saludar", :woman) and is_asked("{host}la a saludar", :man)
    }
  }
}

test "a pronoun on a command, or after a te on its verb, is read as for anyone" {
  message = "Revíselo para ayudar. Quiero mandártelo para ayudar."
  expect marked(known_words, message, gender: :woman)
    == "Revíselo para ayudar. Quiero mandárselo para ayudar."
}

test "on an unlisted verb, which has to stay as typed, the pronoun is named to check by hand" {
  host = each("lograr", "Procurándo", "soliendo", "oír")
  cases: List<(Text, Gender, List<Text>)> = [
    ("{host}lo, ya, a ver, llamar", :woman, ["{host}lo"]),
    ("{host}la llamar", :man, ["{host}la"]),
    ("{host}la llamar. {host}lo revisar", :woman, []),
    ("{host}lo llamar", :not_said, []),
    ("Con Carla, su charla o su perla, a ayudar", :man, []),
  ]
  for (message, gender, expected) in cases {
    expect unasked(message, gender: gender) == message
    expect (message, named(message, gender: gender)) == (message, expected)
  }
}

test "the other gender's pronoun is asked about, and the client's own isn't" {
  message = "Lo llamo y la voy a invitar. Al saludarlo, ESPERÁNDOLA, se lo saluda. Le ayudo."
  expect to_her(message)
    == "[Lo] llamo y la voy a invitar. Al [saludarlo], ESPERÁNDOLA, se [lo] saluda. Le ayudo."
  expect to_him(message)
    == "Lo llamo y [la] voy a invitar. Al saludarlo, [ESPERÁNDOLA], se lo saluda. Le ayudo."
  expect marked(known_words, message) == message
}

test "a lo or la that can't be the reader is asked about only for being near one of the ten verbs" {
  message = "Te lo mantengo si lo llamás. Llámelo, y lo veo al revisarlo o mantenérselo. «Lo llamo»"
  expect to_her(message)
    == "Se [lo] mantengo si [lo] llama. Llámelo, y lo veo al [revisarlo] o mantenérselo. «Lo llamo»"
  expect to_him(message.replace("lo", "la"))
    == "Se la mantengo si la llama. Llámela, y la veo al [revisarla] o mantenérsela. «Lo llamo»"
}

test "for a man, la is taken for an article only if the words on both sides say so" {
  expect to_him("Gracias por la ayuda, disculpe la espera. Ana la espera. Si llega la llamo")
    == "Gracias por (la) ayuda, disculpe (la) espera. Ana [la] espera. Si llega [la] llamo"
}

test "a woman's lo is asked about in every tense, with or without its accent, and after other verbs" {
  infinitive = each(ten_verbs)
  verb = verbs.first_where(it => it.infinitive == infinitive) else panic("it isn't listed")
  (gerund, participle) = (verb.gerund(), verb.past_participle())
  var phrases: List<Text> = [
    "voy a {infinitive}",
    "voy a {infinitive}/ver",
    "he {participle}",
    "habia {participle}",
    "estare siempre {gerund}",
    "acabo de {infinitive}",
    "suelo {infinitive}",
    "paso a {infinitive}",
    "vengo {gerund}",
    "hemos vuelto a {infinitive}",
    "vamos a tratar de {infinitive}",
    "quiero cordialmente {infinitive}",
    "vamos sin falta a {infinitive}",
  ]
  for tense in Tense.all.filter(it => it != :command) {
    for form in [Person.yo, :third, :we, :they].filter_map(person => verb.form(tense, person)) {
      phrases += [form, hastily(form), "{form}.Chau"]
    }
  }

  for phrase in phrases {
    expect (phrase, to_her("y lo {phrase}").starts_with("y [lo] ")) == (phrase, true)
    expect (phrase, to_him("y la {phrase}").starts_with("y [la] ")) == (phrase, true)
  }

  for word in ["{infinitive}lo", "{gerund}lo", attach(gerund, "lo")] {
    expect to_her("al {word}") == "al [{word}]"
  }
}

test "a woman's lo is asked about at the end of a wrapped line" {
  expect to_her("Y LO\nESPERO, y lo\nllamo") == "Y [LO]\nESPERO, y [lo]\nllamo"
}

test "a gerund that's missing its accent gets it along with the client's gender" {
  var answers: Answers = Map()
  answers[0] = :reader(shared("Esperándote", "Esperándolo"))
  expect whole_text(convert(known_words, "Esperandolo", :usted, answers, gender: :woman))
    == "Esperándola"
  expect marked(known_words, "Esperandolo, lo suelo llamar", each(Address.all))
    == "Esperandolo, lo suelo llamar"
}

test "an article that's only near one of the ten verbs is asked about if it's lo, but not la" {
  expect to_her("Por lo tanto, lo mejor es esperar. Es lo que esperamos, lo esperado")
    == "Por [lo] tanto, [lo] mejor es esperar. Es [lo] que esperamos, [lo] esperado"
  expect to_her("Lo tengo listo y voy a llamar") == "[Lo] tengo listo y voy a llamar"
  expect to_him("La tengo lista y voy a llamar") == "La tengo lista y voy a llamar"
  expect to_him("Tengo la posibilidad de ayudar") == "Tengo (la) posibilidad de ayudar"
}
