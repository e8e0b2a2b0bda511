import ../grammar/address { Address }
import ../grammar/helpers as grammar { known_words, reference_words }
import ../grammar/verb_list { verbs }
import ../helpers as page { lexicon_with, marked }
import ./helpers { meanings_at }
import ./pieces { read }

fn meanings(sentence: Str) -> List<Text> {
  meanings_at(sentence, (word, context) => {
    conjugated_meanings(known_words, word, context) + command_meanings(known_words, word)
  })
}

test "a verb is said in all three ways" {
  expect meanings("podés") == ["podés/puedes/puede"]
  expect meanings("tuviste") == ["tuviste/tuviste/tuvo"]
  expect meanings("podás") == ["podás/puedas/pueda"]
  expect meanings("podas") == ["podás/puedas/pueda"]
  expect meanings("envies") == ["envíes/envíes/envíe"]
  expect meanings("andá") == ["andá/ve/vaya"]
  expect meanings("podemos").is_empty()
}

test "a command may be spelled like a statement, until a neighbor rules it out" {
  expect meanings("avisa") == ["avisá/avisa/avise", "avisás/avisas/avisa"]
  expect meanings("me ^avisa") == ["avisás/avisas/avisa"]
  expect meanings("No ^dude") == ["dudes/dudes/dude"]
  expect meanings("no\n^dude") == ["dudes/dudes/dude"]
  expect meanings("si no, ^avise").size == 2
  expect meanings("no\n^Avise").size == 2
  expect meanings("así que ^avise").size == 2
}

test "attached pronouns go along, with their accents worked out again" {
  word = each("avisame", "avísame", "avíseme")
  expect meanings(word) == ["avisame/avísame/avíseme"]
  expect meanings("decímelo") == ["decímelo/dímelo/dígamelo"]
  expect meanings("dame") == ["dame/dame/deme"]
  expect meanings("avisáme") == ["avisáme/avísame/avíseme"]
}

test "only a reflexive pronoun changes" {
  expect meanings("fijate") == ["fijate/fíjate/fíjese"]
  expect meanings("váyase") == ["andate/vete/váyase"]
  expect meanings("decíselo") == ["decíselo/díselo/dígaselo"]
  expect meanings("lléveselo") == ["lleváselo/llévaselo/lléveselo", "llevátelo/llévatelo/lléveselo"]
}

test "every command is recognized again after a pronoun is attached" {
  set_time_limit(120s)
  for verb in verbs {
    bare = conjugate(verb, :command) else continue
    for pronouns in [shared("me", "me"), shared("noslo", "noslo"), shared("te", "se")] {
      forms = bare.attach(pronouns)
      for address in Address.all {
        mention =
          read(known_words, forms.said_to(address))[0].mention else panic("{forms.vos} was missed")
        expect mention.meanings.any(meaning => meaning.forms == forms)
      }
    }
  }
}

test "every form in the reference offers each of its meanings" {
  for word, readings in reference_words() {
    offered = (read(known_words, word)[0].mention?.meanings else []).map(meaning => meaning.forms)
    expect readings.for_reader.filter(forms => not offered.has(forms)) == []
  }
}

test "a colloquial subjunctive keeps an irregular stem" {
  expect marked(known_words, "No me digás que no tengás", :usted) == "No me diga que no tenga"
}

// What each meaning of the message's last word would be for usted.
fn offered(lexicon: Lexicon, message: Str) -> List<Text> {
  meanings = read(lexicon, message).last()?.mention?.meanings else []
  meanings.map(meaning => meaning.forms.usted)
}

test "if two verbs share a spelling and would convert it differently, both are offered" {
  lexicon = lexicon_with("podar\nsumir\nverter like perder\nvendar\nvender\nprepar")
  expect marked(known_words, "¿Podés venir?") == "¿Puede venir?"
  expect marked(lexicon, "¿Podés venir?") == "¿[Podés] venir?"
  expect marked(lexicon, "¿Podés venir?", :tu) == "¿[Podés] venir?"
  expect offered(lexicon, "Podés") == ["Puede", "Pode"]
  expect offered(lexicon, "vendés") == ["vende"]
  expect offered(lexicon, "sumame") == ["súmeme", "súmame"]
  expect offered(lexicon, "podés verte") == ["verse", "vierta"]
  expect offered(lexicon, "así que no, ya prepará") == ["prepare", "prepará"]
}
