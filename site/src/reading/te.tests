import ../grammar/helpers as grammar { known_words, reference_verbs }
import ../helpers { lexicon_with, marked, ten_verbs, to_her, to_him }

test "a gender makes te lo or la wherever it stands, but leaves its le and se alone" {
  expect to_her("Quiero invitarte. Te voy a llamar. Estamos esperándote. Te saluda Ana.")
    == "Quiero invitarla. La voy a llamar. Estamos esperándola. La saluda Ana."
  expect to_her("Te mando el archivo y te lo explico. No te preocupes.")
    == "Le mando el archivo y se lo explico. No se preocupe."
  expect to_him("Te he llamado, y se te espera si te mantenés así. QUIERO INVITARTE")
    == "Lo he llamado, y se le espera si se mantiene así. QUIERO INVITARLO"
}

test "a gender settles te with the ten verbs, and with no others" {
  for verb in reference_verbs {
    for message in [
      "te {verb.preterite[0]}",
      "te quiero {verb.infinitive}",
      "quiero {verb.infinitive}te",
    ] {
      before = marked(known_words, message)
      if ten_verbs.has(verb.infinitive) {
        expect before.contains("te]")
        for (gender, pronoun) in [(Gender.man, "lo"), (Gender.woman, "la")] {
          expect marked(known_words, message, gender: gender)
            == before
              .replace("[te]", pronoun)
              .replace("[{verb.infinitive}te]", "{verb.infinitive}{pronoun}")
        }
      } else {
        expect to_him(message) == before and to_her(message) == before
      }
    }
  }
}

test "te is still asked about if its verb's next word is an article" {
  article = each("el", "la", "los", "las", "un", "una", "unos", "unas", "*un*", "UN")
  expect to_her(
    "Te llamo {article} taxi, te voy a llamar {article} taxi, quiero llamarte {article} taxi"
  )
    == "[Te] llamo {article} taxi, [te] voy a llamar {article} taxi, quiero [llamarte] {article} taxi"
  expect to_her("Te llamo. {article} taxi, te llamo a {article} casa")
    == "La llamo. {article} taxi, la llamo a {article} casa"
}

test "a gender doesn't settle a te that may be code, a noun or a name, or that lacks its accent" {
  message = each(
    "Ejecutar:\n    te llamo",
    "y -te llamo",
    "el te espera",
    "EL TE ESPERA",
    "Vamos a Ayudarte",
    "Estamos esperandote",
    "ESTAMOS ESPERANDOTE",
    "«te llamo» `te llamo`\n> te llamo",
  )
  expect to_her(message) == marked(known_words, message)
}

test "an added verb settles te as a built-in one does" {
  lexicon = lexicon_with("equivocar\ntocar")
  expect marked(lexicon, "Si te equivocás, podés equivocarte. Te toca.")
    == "Si se equivoca, puede equivocarse. [Te] toca."
}
