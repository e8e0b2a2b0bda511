import ../grammar/accents { unaccented }
import ../grammar/helpers { known_words, reference_verbs }

// Each word that may address the reader, with the reason to doubt it, if there is one.
fn mentions(message: Str) -> Text {
  read(known_words, message)
    .filter_map(piece => {
      mention = try piece.mention
      if mention.doubt is some(doubt) { "{piece.span.text}:{doubt.name}" } else { piece.span.text }
    })
    .join(" ")
}

fn said_to_tu(message: Str) -> List<Text> {
  read(known_words, message).filter_map(piece => (try piece.mention).meanings[0].forms.tu)
}

test "forms that only a reader can have are certain" {
  expect mentions("Vos podés, tú puedes y avíseme usted.") == "Vos podés tú puedes avíseme usted"
}

test "each kind of doubt" {
  expect mentions("puede darle su clave") == "puede:third_person darle:third_person su:third_person"
  expect mentions("véase") == "véase:third_person"
  expect mentions("escribí") == "escribí:speaker"
  expect mentions("pruebas, tomate, terminales") == "pruebas:noun tomate:noun terminales:noun"
  expect mentions("el vos") == "vos:noun"
  expect mentions("equipo de TI, clic en Avisame") == "TI:name Avisame:name"
}

test "usted next to a verb doesn't settle it" {
  expect mentions("usted puede") == "usted puede:third_person"
}

test "quotations, code and other verbs have no mentions" {
  expect mentions("«podés» `podés` deployás, podemos") == ""
}

test "capitals are kept, except for a polite Usted" {
  expect said_to_tu("Avisame. ¿PODÉS? Usá, usalo. Usalo")
    == ["Avísame", "PUEDES", "Usa", "úsalo", "Úsalo"]
  expect said_to_tu("Usted, y solo Usted") == ["Tú", "tú"]
}

test "an accent that's typed after its vowel is understood" {
  expect said_to_tu("pode\u{301}s avi\u{301}same") == ["puedes", "avi\u{301}same"]
}

// The uncertain words that are worth a question.
fn questions(message: Str) -> Text {
  read(known_words, message)
    .filter(piece => piece.mention is some(it) and it.doubt is not none and not it.is_set_aside)
    .map(piece => piece.span.text)
    .join(" ")
}

test "nouns and other people's verbs are set aside" {
  for message in [
    "las pruebas de tu cuenta",
    "un entorno de prueba",
    "el módulo de pagos ya está listo",
    "creo que Ana puede",
    "`npm` tiene un error",
    "ya te escribí",
    "ya te escribi",
    "el sistema envia",
    "quería avisarte que te llega hoy",
    "es importante",
    "se rompió",
    "se lo mandás y le avisás",
    "dale",
    "si tienes dudas",
    "el sitio va a conectarse",
  ] {
    expect questions(message) == ""
  }
}

test "words that may well be the reader are asked about" {
  expect questions("usted no es") == "es"
  expect questions("¿es usted?") == "es"
  expect questions("esta semana puede") == "puede"
  expect questions("en el servidor puede") == "puede"
  expect questions("el informe que envió") == "envió"
  expect questions("el informe lo puede revisar") == "puede"
  expect questions("la puede revisar") == "puede"
  expect questions("el 5 veni") == "veni"
  expect questions("si lo pruebas") == "pruebas"
  expect questions("no se preocupe por su clave") == "se preocupe su"
}

test "se goes with its verb" {
  leaders = read(known_words, "no se preocupe, se lo mando y va a reunirse")
    .filter_map(piece => piece.mention?.leader)
  expect leaders == [6, 30]
}

test "verbs that aren't listed are spotted by their endings" {
  pieces =
    read(known_words, "Después deployá, si te logueas y mergeaste; podés, «commiteás», fallará")
  expect pieces.filter(piece => piece.is_unlisted_verb).map(piece => piece.span.text)
    == ["deployá", "logueas", "mergeaste"]
}

fn unlisted_verbs(message: Str) -> List<Text> {
  read(known_words, message).filter(piece => piece.is_unlisted_verb).map(piece => piece.span.text)
}

test "an infinitive or a gerund with te is marked as unlisted just if its verb is" {
  second = each("", "lo", "la", "los", "las")
  for verb in reference_verbs {
    hosts = verb.stressed_hosts()
    for host in [if second.is_empty() { verb.infinitive } else { hosts[0] }, hosts[1]] {
      // No listed verb starts with "requete".
      for word in ["{host}te{second}", unaccented("{host}te{second}")] {
        expect unlisted_verbs("Requete{word}, {word} y requete{word}")
          == ["Requete{word}", "requete{word}"]
      }
    }
  }
}

test "names, listed verbs, ordinary words and commands aren't marked for ending in te" {
  expect unlisted_verbs("""
    Duarte y la Sra. Olarte van a Ricaurte con Ana Recarte. Comparte el arte, compártelo aparte.
    Se convierte, advierte e invierte en un grandote. Deployalo para oírte.
    """)
    == ["oírte"]
}

test "after vos, tú or te, an ordinary word is marked as unlisted only if it may be a plural" {
  expect unlisted_verbs("tardes, cartelas, no te tardes, vos unas, vos antes, tú entonces")
    == ["tardes", "unas"]
}
