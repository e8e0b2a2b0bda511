// Each word that may address the reader, with the reason to doubt it, if there is one.
fn mentions(lexicon: Lexicon, message: Str) -> Text {
  read(lexicon, message)
    .filter_map(piece => {
      mention = try piece.mention
      if mention.doubt is some(doubt) { "{piece.span.text}:{doubt.name}" } else { piece.span.text }
    })
    .join(" ")
}

fn said_to_tu(lexicon: Lexicon, message: Str) -> List<Text> {
  read(lexicon, message).filter_map(piece => (try piece.mention).meanings[0].forms.tu)
}

test "forms that only a reader can have are certain" {
  expect mentions(Lexicon(), "Vos podés, tú puedes y avíseme usted.")
    == "Vos podés tú puedes avíseme usted"
}

test "each kind of doubt" {
  lexicon = Lexicon()
  expect mentions(lexicon, "puede darle su clave")
    == "puede:third_person darle:third_person su:third_person"
  expect mentions(lexicon, "véase") == "véase:third_person"
  expect mentions(lexicon, "escribí") == "escribí:speaker"
  expect mentions(lexicon, "pruebas, tomate, terminales")
    == "pruebas:noun tomate:noun terminales:noun"
  expect mentions(lexicon, "el vos") == "vos:noun"
  expect mentions(lexicon, "equipo de TI, clic en Avisame") == "TI:name Avisame:name"
}

test "usted next to a verb doesn't settle it" {
  expect mentions(Lexicon(), "usted puede") == "usted puede:third_person"
}

test "quotations, code and other verbs have no mentions" {
  expect mentions(Lexicon(), "«podés» `podés` deployás, podemos") == ""
}

test "capitals are kept, except for a polite Usted" {
  lexicon = Lexicon()
  expect said_to_tu(lexicon, "Avisame. ¿PODÉS? Usá, usalo. Usalo")
    == ["Avísame", "PUEDES", "Usa", "úsalo", "Úsalo"]
  expect said_to_tu(lexicon, "Usted, y solo Usted") == ["Tú", "tú"]
}

test "an accent that's typed after its vowel is understood" {
  expect said_to_tu(Lexicon(), "pode\u{301}s avi\u{301}same") == ["puedes", "avi\u{301}same"]
}
