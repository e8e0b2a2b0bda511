import ../grammar/helpers as grammar { known_words }
import ./helpers { meanings_at }

fn meanings(sentence: Str) -> List<Text> {
  meanings_at(sentence, (word, context) => {
    conjugated_meanings(known_words, word, context) + command_meanings(known_words, word)
  })
}

test "a verb is said in all three ways" {
  expect meanings("podés") == ["podés/puedes/puede"]
  expect meanings("tuviste") == ["tuviste/tuviste/tuvo"]
  expect meanings("podás") == ["podás/puedas/pueda"]
  expect meanings("podas") == ["podás/puedas/pueda"]
  expect meanings("envies") == ["envíes/envíes/envíe"]
  expect meanings("andá") == ["andá/ve/vaya"]
  expect meanings("podemos").is_empty()
}

test "a command may be spelled like a statement, until a neighbor rules it out" {
  expect meanings("avisa") == ["avisá/avisa/avise", "avisás/avisas/avisa"]
  expect meanings("me ^avisa") == ["avisás/avisas/avisa"]
  expect meanings("No ^dude") == ["dudes/dudes/dude"]
  expect meanings("no\n^dude") == ["dudes/dudes/dude"]
  expect meanings("si no, ^avise").size == 2
  expect meanings("no\n^Avise").size == 2
  expect meanings("así que ^avise").size == 2
}

test "attached pronouns go along, with their accents worked out again" {
  word = each("avisame", "avísame", "avíseme")
  expect meanings(word) == ["avisame/avísame/avíseme"]
  expect meanings("decímelo") == ["decímelo/dímelo/dígamelo"]
  expect meanings("dame") == ["dame/dame/deme"]
  expect meanings("avisáme") == ["avisáme/avísame/avíseme"]
}

test "only a reflexive pronoun changes" {
  expect meanings("fijate") == ["fijate/fíjate/fíjese"]
  expect meanings("váyase") == ["andate/vete/váyase"]
  expect meanings("decíselo") == ["decíselo/díselo/dígaselo"]
  expect meanings("lléveselo") == ["lleváselo/llévaselo/lléveselo", "llevátelo/llévatelo/lléveselo"]
}
