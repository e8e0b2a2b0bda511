test "the infinitive is guessed from each ending that gives a verb away" {
  for (word, infinitive) in [
    ("Seleccioná", "seleccionar"),
    ("toca\u{301}s", "tocar"),
    ("tocarás", "tocar"),
    ("separás", "separar"),
    ("generás", "generar"),
    ("obtendrás", "obtener"),
    ("vendés", "vender"),
    ("medís", "medir"),
    ("mergeaste", "mergear"),
    ("definiste", "definir"),
    ("reprodujiste", "reproducir"),
    ("obtuviste", "obtener"),
    ("logueas", "loguear"),
    ("equivocabas", "equivocar"),
    ("animarías", "animar"),
    ("felicitarte", "felicitar"),
    ("metértelo", "meter"),
    ("deployándotelo", "deployar"),
    ("vendiendote", "vender"),
    ("construyéndotela", "construir"),
    ("lograrlo", "lograr"),
    ("procurándola", "procurar"),
  ] {
    expect (word, guess_infinitive(word)) == (word, Text(infinitive))
  }
}
