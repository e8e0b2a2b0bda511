import ../grammar/address { Address }
import ../grammar/helpers as grammar { known_words }
import ../helpers { unasked }
import ./pieces { read }

test "the infinitive is guessed from each ending that gives a verb away" {
  for (word, infinitive) in [
    ("Seleccioná", "seleccionar"),
    ("toca\u{301}s", "tocar"),
    ("tocarás", "tocar"),
    ("separás", "separar"),
    ("generás", "generar"),
    ("obtendrás", "obtener"),
    ("vendés", "vender"),
    ("medís", "medir"),
    ("mergeaste", "mergear"),
    ("definiste", "definir"),
    ("reprodujiste", "reproducir"),
    ("obtuviste", "obtener"),
    ("logueas", "loguear"),
    ("equivocabas", "equivocar"),
    ("animarías", "animar"),
    ("felicitarte", "felicitar"),
    ("metértelo", "meter"),
    ("deployándotelo", "deployar"),
    ("vendiendote", "vender"),
    ("construyéndotela", "construir"),
    ("lograrlo", "lograr"),
    ("procurándola", "procurar"),
  ] {
    expect (word, guess_infinitive(word)) == (word, Text(infinitive))
  }
}

test "a verb that isn't listed stays as typed, even if a listed one is hidden in it" {
  message = """
    deshacé deshacelo deshaz componés suponte reescribime detenete obtienes desinstalalo prevés
    convenís predecís distraete descuentas cortame logueate mergeálo vendés véndamelo deshacerte
    reescribiéndotelo
    """
  expect unasked(message, each(Address.all)) == message
  expect read(known_words, message).all(piece => piece.mention is none)
}
