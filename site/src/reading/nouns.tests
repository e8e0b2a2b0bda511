import ../conversion { convert, whole_text }
import ../grammar/address { Address }
import ../grammar/helpers as grammar { known_words }
import ../helpers { lexicon_with, marked }

const taught = lexicon_with("""
  reservar
  generar
  regar like cerrar
  cortar
  tocar
  parar
  deployar
  sobrar
  unir
  nadar
  tardar
  descartar
  partir
  vengar
  """)

test "an added verb's word that's shaped like a noun waits, for every client" {
  message = "Reservas y condiciones generales: un regalo cortés."
  for target in Address.all {
    expect whole_text(convert(taught, message, target, Map())) == message
  }

  expect marked(taught, message) == "[Reservas] y condiciones [generales]: un (regalo) (cortés)."
}

test "an added verb's word waits if it ends in -as or -es, or is an unaccented command with a pronoun" {
  word = each("toques", "tocabas", "tocarías", "tócalas", "tocártelas", "tocalo", "tocate")
  expect marked(taught, word) == "[{word}]"
  expect marked(taught, "toquelo", :tu) == "[toquelo]"
}

test "an added verb's word that isn't shaped like a noun converts unasked, as built-in ones still do" {
  expect marked(taught, "Tocá, tocás, tocarás, tocaste, tócalo, tocámelo y tocártelo.")
    == "Toque, toca, tocará, tocó, tóquelo, tóquemelo y tocárselo."
  expect marked(taught, "Si avisas, avisame.") == "Si avisa, avíseme."
}

test "where a noun is likely, an added verb's word is set aside as a built-in lookalike is" {
  for lead in ["las", "estas", "sin", "tienes", "hay", "si lo", "si", "dos"] {
    expect marked(taught, "{lead} reservas").replace("reservas", "pruebas")
      == marked(taught, "{lead} pruebas")
  }

  expect marked(taught, "Mirá las reservas y lo de regalo.")
    == "Mire las (reservas) y lo de (regalo)."
  expect marked(taught, "la reserva", :vos) == "la (reserva)"
}

test "a word that was converted before isn't set aside as a noun" {
  expect marked(known_words, "cuando las vengas a ver") == "cuando las venga a ver"
  expect marked(taught, "cuando las vengas a ver") == "cuando las [vengas] a ver"
}

test "an ordinary word is never converted or asked about, even beside usted" {
  word =
    each("para", "sobre", "una", "unas", "nada", "tarde", "tardes", "cortés", "descarte", "parte")
  expect taught.is_from_added_verb(word) and marked(known_words, word, :vos) == word
  for target in Address.all {
    for message in [word, "{word} usted", "usted {word}", "no se {word}", "y {word} ya"] {
      letter = marked(taught, message, target)
      asks_about_usted = message is "una usted" | "unas usted" and target != :usted
      expect (letter, letter.contains(word)) == (letter, true)
      expect (letter, letter.count("["), letter.contains("[usted]"))
        == (letter, if asks_about_usted { 1 } else { 0 }, asks_about_usted)
    }
  }
}

test "an ordinary word doesn't hide a question about the next" {
  expect marked(taught, "Más tarde pagas", :vos) == "Más (tarde) [pagas]"
}

test "quotations and code stay as typed around an added verb" {
  expect marked(taught, "Pará el servidor para Ana. Deployá con `deployá`, no con «deployá».")
    == "Pare el servidor (para) Ana. Deploye con `deployá`, no con «deployá»."
}

test "a false singular is a likely noun to a hunch, but doesn't make a possessive of tu" {
  for word in ["hace", "tomá"] {
    expect is_lookalike_or_its_singular(known_words, word)
    expect is_command_and_no_noun(known_words, word)
  }

  expect marked(known_words, "tu tomá, tu toma") == "[tu] tome, su (toma)"
}
