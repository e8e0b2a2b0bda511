import ../grammar/conjugation { Tense }
import ../grammar/helpers as grammar { known_words }
import ../grammar/verb_list { verbs }
import ../helpers { lexicon_with, marked }
import ../verb_lines

// Among their forms are words that are nearly always something else: "unas", "cortés" and "velas".
const added_lines = "editar\nreservar\nunir\ntardar\ncortar\nvelar\nforzar like contar"
const taught = lexicon_with(added_lines)

const familiar_forms_in_s = (verbs + verb_lines.read(added_lines).conjugated())
  .flat_map(verb => {
    Tense.all.flat_map(
      tense => [verb.form(tense, :vos), verb.form(tense, :tu)].filter_map(it => it)
    )
  })
  .filter(word => word.ends_with("s"))

test "where no plural noun can stand, a verb in -s is converted or asked about" {
  set_time_limit(120s)
  lead =
    each("la", "Si la", "¿Me la", "me los", "me las", "nos los", "Nos *las*", "no los", "NO LAS")
  for word in familiar_forms_in_s {
    letter = marked(taught, "{lead} {word}")
    expect (letter, letter.ends_with("[{word}]") or not letter.contains(word)) == (letter, true)
  }
}

test "a noun that fits its article is still set aside" {
  expect marked(known_words, "Las pruebas, no. Las firmas y los informes")
    == "Las (pruebas), no. Las (firmas) y los (informes)"
  expect marked(taught, "no la prueba, sino las reservas", :vos)
    == "no la (prueba), sino las (reservas)"
}
