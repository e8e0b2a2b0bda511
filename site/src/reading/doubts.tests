import unicode
import ../conversion { convert }
import ../grammar/address { Address }
import ../grammar/conjugation { Person, Tense }
import ../grammar/helpers as grammar {
  known_words, lookalike_sentences, reference_lookalikes, reference_verbs, reference_words,
}
import ../grammar/verb_list { verbs }
import ../helpers { marked, unasked }

const surnames = (
  reference_verbs.flat_map(verb => verb.present)
    + reference_verbs.filter_map(verb => verb.command_with("te", "se")?.vos)
    + ["vos", "tu", "te", "contigo", "estela"]
).map(word => unicode.upper(word.first_chars(1)) + word[word.first_chars(1).size..])

test "after any title, a word with a capital is read as it is after a first name" {
  set_time_limit(120s)
  title = each("Sr", "Sra", "Srta", "Dr", "Dra", "Lic", "Ing", "Arq", "Prof")
  target = each(Address.all)
  for surname in surnames {
    expected = marked(known_words, "Ana {surname}", target).trim_prefix("Ana ")
    for lead in ["{title}. ", "{unicode.lower(title)}.\u{a0}", "{title}.\n", "Sr./{title}. "] {
      expect marked(known_words, "{lead}{surname}", target) == "{lead}{expected}"
    }
  }
}

test "a title casts no doubt on any other word" {
  expect marked(known_words, "Dr. avisame. Dr., Avisame. Dr. Paz avisame. Hola, Dr.\n\nAvisame")
    == "Dr. avíseme. Dr., [Avisame]. Dr. Paz avíseme. Hola, Dr.\n\nAvíseme"
  expect marked(known_words, "Sr. Paz puede pasar", :tu) == "Sr. Paz [puede] pasar"
}

test "no form of any verb that another person has is converted unasked" {
  set_time_limit(120s)
  for verb in verbs {
    words = Tense.all.flat_map(tense => {
      [Person.yo, :third, :we, :they].filter_map(person => verb.form(tense, person))
    })

    converted = convert(known_words, words.join(", usted "), :vos, Map())
    expect converted.all(word => not word.is_changed() or word.text() == "vos")
  }
}

test "a noun that's spelled like a verb is never converted unasked" {
  for target in Address.all {
    for sentence in lookalike_sentences { expect unasked(sentence, target) == sentence }

    // With no neighbor or capital to raise a doubt, it all rests on the word itself.
    for word in reference_lookalikes { expect unasked(word, target) == word }
  }
}

test "a verb that's missing its accent is asked about, unless that's all that would change" {
  expect marked(known_words, "si podes, digame y avisame", :tu) == "si [podes], [digame] y avísame"
  expect marked(known_words, "si podes, digame", :vos) == "si podes, [digame]"
  expect marked(known_words, "si podes, digame", :usted) == "si [podes], digame"
}

test "a word that's another tense without its accent waits if the tense matters" {
  expect marked(known_words, "me avisaras, si avisas", :usted) == "me [avisaras], si avisa"
  expect marked(known_words, "me avisaras, si avisas", :vos) == "me avisaras, si avisás"
  expect marked(known_words, "Pone la clave", :usted) == "[Pone] la clave"
}

test "a flag, a placeholder or the end of a broken word isn't converted unasked" {
  message = each(
    "docker exec -ti web",
    "netstat -tu",
    "Hola \{vos}, va \{\{tu}} clave",
    "https://x.ar/?q=a'vos",
    "clien\u{ad}te paga",
    "clien-\nte paga",
  )
  for target in Address.all { expect unasked(message, target) == message }
}

// One of each sort of word that's converted without a question, and what it is for usted.
const certain_words: List<(Text, Text)> = [
  ("vos", "usted"), ("ti", "usted"), ("contigo", "con usted"), ("tus", "sus"), ("podés", "puede"),
  ("avisame", "avíseme"), ("dártelo", "dárselo"),
]

test "a word is converted unasked just if the marks that touch it are those of prose" {
  (word, formal) = each(certain_words)
  for mark in `!#$%&'*+,-./:;<=>?@[\]^_{|}~)¿¡—…🙂`.char_list() + ['\u{ad}'] {
    is_prose = "!*,.:;?_)¿¡—…🙂".char_list().has(mark)
    expected = if is_prose { formal } else { word }
    expect unasked("y {mark}{word} ya", :usted) == "y {mark}{expected} ya"
    expect unasked("y {word}{mark} ya", :usted) == "y {expected}{mark} ya"
  }
}

test "a dash that starts an item of a list isn't taken for a flag" {
  expect unasked("-Avisame\n- avisame\n(avisame)", :usted) == "-Avíseme\n- avíseme\n(avíseme)"
}

test "an abbreviation for a unit isn't converted unasked" {
  message = each("Van 10 ud. a $500 por ud.", "Sembraron 500 has, de 1.200 has.")
  for target in Address.all { expect unasked(message, target) == message }
}

// This doesn't depend on anyone's having thought of the noun.
test "no form that's shaped like a plural is converted unasked after a number" {
  number = each("3", "1.200", "dos", "muchas")
  for word, _ in reference_words() {
    if not (word.ends_with("as") or word.ends_with("es")) { continue }
    expect unasked("{number} {word}", :usted) == "{number} {word}"
  }
}

test "a word that can't be a plural is still converted after a number" {
  expect unasked("A las 3 podés, y a las 4 avisame", :usted) == "A las 3 puede, y a las 4 avíseme"
}
