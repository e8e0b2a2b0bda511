import unicode
import ../grammar/address { Address }
import ../grammar/helpers as grammar { known_words, reference_verbs }
import ../helpers { marked }

const surnames = (
  reference_verbs.flat_map(verb => verb.present)
    + reference_verbs.filter_map(verb => verb.command_with("te", "se")?.vos)
    + ["vos", "tu", "te", "contigo", "estela"]
).map(word => unicode.upper(word.first_chars(1)) + word[word.first_chars(1).size..])

test "after any title, a word with a capital is read as it is after a first name" {
  set_time_limit(120s)
  title = each("Sr", "Sra", "Srta", "Dr", "Dra", "Lic", "Ing", "Arq", "Prof")
  target = each(Address.all)
  for surname in surnames {
    expected = marked(known_words, "Ana {surname}", target).trim_prefix("Ana ")
    for lead in ["{title}. ", "{unicode.lower(title)}.\u{a0}", "{title}.\n", "Sr./{title}. "] {
      expect marked(known_words, "{lead}{surname}", target) == "{lead}{expected}"
    }
  }
}

test "a title casts no doubt on any other word" {
  expect marked(known_words, "Dr. avisame. Dr., Avisame. Dr. Paz avisame. Hola, Dr.\n\nAvisame")
    == "Dr. avíseme. Dr., [Avisame]. Dr. Paz avíseme. Hola, Dr.\n\nAvíseme"
  expect marked(known_words, "Sr. Paz puede pasar", :tu) == "Sr. Paz [puede] pasar"
}
