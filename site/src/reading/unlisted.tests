import ../grammar/accents { unaccented }
import ../grammar/address { Address }
import ../grammar/helpers as grammar { known_words, reference_verbs }
import ../helpers { unasked }
import ./pieces { read }

test "the infinitive is guessed from each ending that gives a verb away" {
  for (word, infinitive) in [
    ("Seleccioná", "seleccionar"),
    ("toca\u{301}s", "tocar"),
    ("tocarás", "tocar"),
    ("separás", "separar"),
    ("generás", "generar"),
    ("obtendrás", "obtener"),
    ("vendés", "vender"),
    ("medís", "medir"),
    ("mergeaste", "mergear"),
    ("definiste", "definir"),
    ("reprodujiste", "reproducir"),
    ("obtuviste", "obtener"),
    ("logueas", "loguear"),
    ("equivocabas", "equivocar"),
    ("animarías", "animar"),
    ("felicitarte", "felicitar"),
    ("metértelo", "meter"),
    ("deployándotelo", "deployar"),
    ("vendiendote", "vender"),
    ("construyéndotela", "construir"),
    ("lograrlo", "lograr"),
    ("procurándola", "procurar"),
  ] {
    expect (word, guess_infinitive(word)) == (word, Text(infinitive))
  }
}

test "a verb that isn't listed stays as typed, even if a listed one is hidden in it" {
  message = """
    deshacé deshacelo deshaz componés suponte reescribime detenete obtienes desinstalalo prevés
    convenís predecís distraete descuentas cortame logueate mergeálo vendés véndamelo deshacerte
    reescribiéndotelo
    """
  expect unasked(message, each(Address.all)) == message
  expect read(known_words, message).all(piece => piece.mention is none)
}

test "verbs that aren't listed are spotted by their endings" {
  pieces =
    read(known_words, "Después deployá, si te logueas y mergeaste; podés, «commiteás», fallará")
  expect pieces.filter(piece => piece.is_unlisted_verb).map(piece => piece.span.text)
    == ["deployá", "logueas", "mergeaste"]
}

fn unlisted_verbs(message: Str) -> List<Text> {
  read(known_words, message).filter(piece => piece.is_unlisted_verb).map(piece => piece.span.text)
}

test "an infinitive or a gerund with te is marked as unlisted just if its verb is" {
  second = each("", "lo", "la", "los", "las")
  for verb in reference_verbs {
    hosts = verb.stressed_hosts()
    for host in [if second.is_empty() { verb.infinitive } else { hosts[0] }, hosts[1]] {
      // No listed verb starts with "requete".
      for word in ["{host}te{second}", unaccented("{host}te{second}")] {
        expect unlisted_verbs("Requete{word}, {word} y requete{word}")
          == ["Requete{word}", "requete{word}"]
      }
    }
  }
}

test "names, listed verbs, ordinary words and commands aren't marked for ending in te" {
  expect unlisted_verbs("""
    Duarte y la Sra. Olarte van a Ricaurte con Ana Recarte. Comparte el arte, compártelo aparte.
    Se convierte, advierte e invierte en un grandote. Deployalo para oírte.
    """)
    == ["oírte"]
}

test "after vos, tú or te, an ordinary word is marked as unlisted only if it may be a plural" {
  expect unlisted_verbs("tardes, cartelas, no te tardes, vos unas, vos antes, tú entonces")
    == ["tardes", "unas"]
}
