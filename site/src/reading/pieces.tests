import ../grammar/helpers { known_words }

// Each word that may address the reader, with the reason to doubt it, if there is one.
fn mentions(message: Str) -> Text {
  read(known_words, message)
    .filter_map(piece => {
      mention = try piece.mention
      if mention.doubt is some(doubt) { "{piece.span.text}:{doubt.name}" } else { piece.span.text }
    })
    .join(" ")
}

test "forms that only a reader can have are certain" {
  expect mentions("Vos podés, tú puedes y avíseme usted.") == "Vos podés tú puedes avíseme usted"
}

test "each kind of doubt is raised by its own words" {
  expect mentions("puede darle su clave") == "puede:third_person darle:third_person su:third_person"
  expect mentions("véase") == "véase:third_person"
  expect mentions("escribí") == "escribí:speaker"
  expect mentions("pruebas, tomate, terminales") == "pruebas:noun tomate:noun terminales:noun"
  expect mentions("el vos") == "vos:noun"
  expect mentions("equipo de TI, clic en Avisame") == "TI:name Avisame:name"
}

test "usted next to a verb doesn't settle it" {
  expect mentions("usted puede") == "usted puede:third_person"
}

test "quotations, code and other verbs have no mentions" {
  expect mentions("«podés» `podés` deployás, podemos") == ""
}
