import ../grammar/conjugation { Tense }
import ../grammar/helpers as grammar { known_words }
import ../grammar/verb_list { verbs }
import ../helpers { lexicon_with, marked }
import ../verb_lines
import ./pieces { read }

// Among their forms are words that are nearly always something else: "unas", "cortés" and "velas".
const added_lines = "editar\nreservar\nunir\ntardar\ncortar\nvelar\nforzar like contar"
const taught = lexicon_with(added_lines)

const familiar_forms_in_s = (verbs + verb_lines.read(added_lines).conjugated())
  .flat_map(verb => {
    Tense.all.flat_map(
      tense => [verb.form(tense, :vos), verb.form(tense, :tu)].filter_map(it => it)
    )
  })
  .filter(word => word.ends_with("s"))

test "where no plural noun can stand, a verb in -s is converted or asked about" {
  set_time_limit(120s)
  lead =
    each("la", "Si la", "¿Me la", "me los", "me las", "nos los", "Nos *las*", "no los", "NO LAS")
  for word in familiar_forms_in_s {
    letter = marked(taught, "{lead} {word}")
    expect (letter, letter.ends_with("[{word}]") or not letter.contains(word)) == (letter, true)
  }
}

test "a noun that fits its article is still set aside" {
  expect marked(known_words, "Las pruebas, no. Las firmas y los informes")
    == "Las (pruebas), no. Las (firmas) y los (informes)"
  expect marked(taught, "no la prueba, sino las reservas", :vos)
    == "no la (prueba), sino las (reservas)"
}

// The uncertain words that are worth a question.
fn questions(message: Str) -> Text {
  read(known_words, message)
    .filter(piece => piece.mention is some(it) and it.doubt is not none and not it.is_set_aside)
    .map(piece => piece.span.text)
    .join(" ")
}

test "nouns and other people's verbs are set aside" {
  for message in [
    "las pruebas de tu cuenta",
    "un entorno de prueba",
    "el módulo de pagos ya está listo",
    "creo que Ana puede",
    "`npm` tiene un error",
    "ya te escribí",
    "ya te escribi",
    "el sistema envia",
    "quería avisarte que te llega hoy",
    "es importante",
    "se rompió",
    "se lo mandás y le avisás",
    "dale",
    "si tienes dudas",
    "el sitio va a conectarse",
  ] {
    expect questions(message) == ""
  }
}

test "words that may well be the reader are asked about" {
  expect questions("usted no es") == "es"
  expect questions("¿es usted?") == "es"
  expect questions("esta semana puede") == "puede"
  expect questions("en el servidor puede") == "puede"
  expect questions("el informe que envió") == "envió"
  expect questions("el informe lo puede revisar") == "puede"
  expect questions("la puede revisar") == "puede"
  expect questions("el 5 veni") == "veni"
  expect questions("si lo pruebas") == "pruebas"
  expect questions("no se preocupe por su clave") == "se preocupe su"
}

test "se goes with its verb" {
  leaders = read(known_words, "no se preocupe, se lo mando y va a reunirse")
    .filter_map(piece => piece.mention?.leader)
  expect leaders == [6, 30]
}
