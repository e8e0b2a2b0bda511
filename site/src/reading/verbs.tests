import ./helpers { meanings_at }

fn meanings(lexicon: Lexicon, sentence: Str) -> List<Text> {
  meanings_at(sentence, (word, context) => {
    conjugated_meanings(lexicon, word, context) + command_meanings(lexicon, word)
  })
}

test "a verb is said in all three ways" {
  lexicon = Lexicon()
  expect meanings(lexicon, "podés") == ["podés/puedes/puede"]
  expect meanings(lexicon, "tuviste") == ["tuviste/tuviste/tuvo"]
  expect meanings(lexicon, "podás") == ["podás/puedas/pueda"]
  expect meanings(lexicon, "podas") == ["podás/puedas/pueda"]
  expect meanings(lexicon, "envies") == ["envíes/envíes/envíe"]
  expect meanings(lexicon, "andá") == ["andá/ve/vaya"]
  expect meanings(lexicon, "podemos").is_empty()
}

test "a command may be spelled like a statement, until a neighbor rules it out" {
  lexicon = Lexicon()
  expect meanings(lexicon, "avisa") == ["avisá/avisa/avise", "avisás/avisas/avisa"]
  expect meanings(lexicon, "me ^avisa") == ["avisás/avisas/avisa"]
  expect meanings(lexicon, "No ^dude") == ["dudes/dudes/dude"]
  expect meanings(lexicon, "no\n^dude") == ["dudes/dudes/dude"]
  expect meanings(lexicon, "si no, ^avise").size == 2
  expect meanings(lexicon, "no\n^Avise").size == 2
  expect meanings(lexicon, "así que ^avise").size == 2
}

test "attached pronouns go along, with their accents worked out again" {
  lexicon = Lexicon()
  word = each("avisame", "avísame", "avíseme")
  expect meanings(lexicon, word) == ["avisame/avísame/avíseme"]
  expect meanings(lexicon, "decímelo") == ["decímelo/dímelo/dígamelo"]
  expect meanings(lexicon, "dame") == ["dame/dame/deme"]
  expect meanings(lexicon, "avisáme") == ["avisáme/avísame/avíseme"]
}

test "only a reflexive pronoun changes" {
  lexicon = Lexicon()
  expect meanings(lexicon, "fijate") == ["fijate/fíjate/fíjese"]
  expect meanings(lexicon, "váyase") == ["andate/vete/váyase"]
  expect meanings(lexicon, "decíselo") == ["decíselo/díselo/dígaselo"]
  expect meanings(lexicon, "lléveselo")
    == ["lleváselo/llévaselo/lléveselo", "llevátelo/llévatelo/lléveselo"]
}
