import ../grammar/helpers as grammar { known_words, reference_verbs }
import ../helpers { marked, named, unasked }

// Whatever may follow a pronoun in its sentence, and what it is to the rule.
type Role = mark | other_word | one_of_ten | bare_one_of_ten

table Part   | text: Str       | role: Role {
  comma      | ","             | :mark
  colon      | ":"             | :mark
  dash       | " —"            | :mark
  bracket    | " ("            | :mark
  emoji      | " 🙂"           | :mark
  dots       | "... pues"      | :other_word
  wrapped    | "\npronto"      | :other_word
  adverb     | " re"           | :other_word
  link       | " a"            | :other_word
  clause     | " y"            | :other_word
  verb       | " revisamos"    | :other_word
  infinitive | " revisar"      | :other_word
  name       | " Ana"          | :other_word
  number     | " 1.200"        | :other_word
  quotation  | " «Sí. No»"     | :other_word
  conjugated | " esperamos"    | :one_of_ten
  familiar   | " llamás"       | :one_of_ten
  hasty      | " ayudare"      | :one_of_ten
  command    | " llámeme"      | :one_of_ten
  attached   | " invitarnos"   | :one_of_ten
  bare       | " contactar"    | :bare_one_of_ten
  gerund     | " *atendiendo*" | :bare_one_of_ten
  participle | " SALUDADO"     | :bare_one_of_ten
}

type Parts = List<Part> where it.size <= 8

fn is_asked(message: Str, gender: Gender) -> Bool {
  marked(known_words, message, gender: gender).starts_with("[")
}

test "a pronoun asks just if one of the ten verbs is in its next two words, or bare in its sentence" (
  parts: Parts,
) {
  words = parts.map(part => part.role).filter(role => role != :mark)
  is_due = words.has(:bare_one_of_ten) or words[..min(2, words.size)].has(:one_of_ten)
  rest = parts.map(part => part.text).join("")
  for ending in ["", ". Quiero llamar", "? Llamo", "! ¿Llamar?", "\nLlamar", "\n\nllamar"] {
    // A lo that's alone at the end of a line is taken to go on, as in "LO\nESPERO".
    hosts: List<Text> = ["haber", "pudiéndo", "haciendo", "habérse"]
      + if parts.is_empty() { [] } else { [""] }
    for host in hosts {
      message = "{host}lo{rest}{ending}"
      expect (message, is_asked(message, :woman)) == (message, is_due)
      expect (message, is_asked(message, :man) or is_asked(message, :not_said)) == (message, false)
      if host.is_empty() { continue }
      expect (message, is_asked("{host}la{rest}{ending}", :man)) == (message, is_due)
    }
  }
}

test "that goes for each of the ten verbs and no other, and for a pronoun on any verb" {
  for verb in reference_verbs {
    for message in [
      "lo, ya {verb.preterite[0]}",
      "lo digo, Sra. Paz, para {verb.infinitive}",
      "serlo es estar siempre {verb.gerund}",
      "tenerlo muy bien {verb.participle}",
    ] {
      expect (message, is_asked(message, :woman))
        == (message, helpers.ten_verbs.has(verb.infinitive))
    }

    feminine = "tenerla muy bien {verb.participle.trim_suffix("o")}a"
    expect (feminine, is_asked(feminine, :man))
      == (feminine, helpers.ten_verbs.has(verb.infinitive))
    for host in [verb.infinitive, verb.stressed_hosts()[1]] {
      expect is_asked("{host}lo a saludar", :woman) and is_asked("{host}la a saludar", :man)
    }
  }
}

test "a pronoun on a command, or after a te on its verb, is read as for anyone" {
  message = "Revíselo para ayudar. Quiero mandártelo para ayudar."
  expect marked(known_words, message, gender: :woman)
    == "Revíselo para ayudar. Quiero mandárselo para ayudar."
}

test "on an unlisted verb, which has to stay as typed, the pronoun is named to check by hand" {
  host = each("lograr", "Procurándo", "soliendo", "oír")
  cases: List<(Text, Gender, List<Text>)> = [
    ("{host}lo, ya, a ver, llamar", :woman, ["{host}lo"]),
    ("{host}la llamar", :man, ["{host}la"]),
    ("{host}la llamar. {host}lo revisar", :woman, []),
    ("{host}lo llamar", :not_said, []),
    ("Con Carla, su charla o su perla, a ayudar", :man, []),
  ]
  for (message, gender, expected) in cases {
    expect unasked(message, gender: gender) == message
    expect (message, named(message, gender: gender)) == (message, expected)
  }
}
