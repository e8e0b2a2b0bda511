import unicode
import ../grammar/conjugation { Person, Tense }
import ../grammar/helpers as grammar { hastily, known_words, reference_verbs }
import ../grammar/verb_list { verbs }
import ../helpers as page { lexicon_with, marked, unasked }
import ./helpers { meanings_at }

fn meanings(sentence: Str) -> List<Text> {
  meanings_at(sentence, (word, context) => {
    infinitive =
      known_words.infinitive(word) else return pronoun_meanings(known_words, word, context)
    infinitive_meanings(known_words, infinitive, context)
  })
}

// What the word may become for usted.
fn formal(sentence: Str) -> Text {
  meanings(sentence).map(forms => forms.split_text("/")[2]).join(" ")
}

test "tú becomes ti after a preposition, and joins con" {
  expect meanings("vos") == ["vos/tú/usted"]
  expect meanings("para ^vos") == ["vos/ti/usted"]
  expect meanings("entre ^vos y yo") == ["vos/tú/usted"]
  expect meanings("con vos") == ["con vos/contigo/con usted"]
  expect meanings("contigo") == ["con vos/contigo/con usted"]
}

test "the period of Ud. stays if it ends the sentence" {
  expect meanings("si ^Ud. quiere") == ["vos/tú/ud."]
  expect meanings("a ^Ud., gracias") == ["vos/ti/ud."]
  expect meanings("¿y ^Ud.?") == ["vos/tú/ud."]
  expect meanings("de ^Ud. Gracias") == ["vos./ti./ud."]
  expect meanings("de ^Ud.\n\n- uno") == ["vos./ti./ud."]
  expect meanings("cuento ^con Ud.") == ["con vos./contigo./con ud."]
}

test "a possessive has its three forms, and tu before a verb is a subject" {
  expect meanings("tu cuenta") == ["tu/tu/su"]
  expect meanings("suyas") == ["tuyas/tuyas/suyas"]
  expect meanings("tu puedes") == ["vos/tu/usted"]
}

test "te is settled by its verb where it can be" {
  expect formal("te aviso") == "le"
  expect formal("te escribí") == "le"
  expect formal("te voy a mandar") == "le"
  expect formal("te he enviado") == "le"
  expect formal("te parece") == "le"
  expect formal("se ^te pasó") == "le"
  expect formal("te lo mando") == "se"
  expect formal("no ^te preocupes") == "se"
  expect formal("te podés loguear") == "se"
}

test "te keeps every possibility where it can't be settled" {
  expect formal("te llamo") == "lo la le"
  expect formal("te vamos a estar esperando") == "lo la le"
  expect formal("te logueás") == "le se lo la"
}

test "te on an infinitive or a gerund goes by the verb before it" {
  expect formal("quería ^contarte") == "contarle"
  expect formal("escribo para ^contarte") == "contarle"
  expect formal("tenés que ^conectarte") == "conectarse"
  expect formal("estoy ^mandándote") == "mandándole"
  expect formal("mandártelo") == "mandárselo"
  expect formal("para ^darte cuenta") == "darle darse"
  expect formal("invito a ^sumarte") == "sumarse sumarle sumarlo sumarla"
}

test "lo and la count only with a verb that's done to people" {
  expect meanings("lo llamo") == ["te/te/lo"]
  expect meanings("saludarla") == ["saludarte/saludarte/saludarla"]
  sentence = each("la casa", "lo reviso", "lo llamás", "revisarlo")
  expect meanings(sentence).is_empty()
}

test "what follows para may be for the reader to do" {
  expect formal("el link que te mandé para ^darte de alta") == "darle darse"
  expect formal("un contacto para ^comunicarte").starts_with("comunicarse")
}

test "no word before para rules out the reader, unless it says why the writer is in touch" {
  for verb in verbs {
    for tense in Tense.all {
      for word in Person.all.filter_map(person => verb.form(tense, person)) {
        is_in_touch = word is "escribo" | "escribimos" | "llamo" | "llamamos"
        expected = if is_in_touch { "darle" } else { "darle darse" }
        expect (word, formal("{word} para ^darte")) == (word, expected)
      }
    }
  }
}

test "con and its pronoun become contigo across emphasis or a no-break space" {
  expect unasked("Cuento con *vos* y con\u{a0}usted", :tu) == "Cuento *contigo* y contigo"
  expect unasked("Con **vos**, sí", :tu) == "**Contigo**, sí"
  expect unasked("Cuento con *vos*", :usted) == "Cuento con *usted*"
}

test "vos waits if it may be either tú or ti" {
  expect marked(known_words, "Llegamos hasta vos", :tu) == "Llegamos hasta [vos]"
  expect marked(known_words, "Llegamos hasta vos", :usted) == "Llegamos hasta usted"
  expect marked(known_words, "El sobre vos lo tenés", :tu) == "El sobre [vos] lo tienes"
}

test "the name of a way of addressing people isn't converted unasked" {
  expect marked(known_words, "Podés tratarme de vos", :tu) == "Puedes tratarme de [vos]"
  expect marked(known_words, "No me hables de usted", :vos) == "No me hables de [usted]"
}

test "after any preposition, however it's spaced, a pronoun is right for tú or else waits" {
  preposition = each(
    "a",
    "ante",
    "bajo",
    "con",
    "contra",
    "de",
    "desde",
    "en",
    "entre",
    "hacia",
    "hasta",
    "para",
    "por",
    "según",
    "sin",
    "sobre",
    "tras",
  )
  expected = match preposition {
    "con" => "contigo"
    "entre" | "según" => "{preposition} tú"
    // "Hasta vos" may also mean "even you", and "bajo" is an adjective too.
    "bajo" | "hasta" => "{preposition} [vos]"
    else => "{preposition} ti"
  }

  for space in [" ", "  ", "\t", "\u{a0}", "\n"] {
    for mark in ["", "*", "**", "_"] {
      for message in [
        "y {preposition}{space}{mark}vos{mark}",
        "y {mark}{preposition}{mark}{space}vos",
        "y {mark}{preposition}{space}vos{mark}",
      ] {
        converted = marked(known_words, message, :tu).replace("({preposition})", preposition)
        expect converted.count("*") + converted.count("_") == 2 * mark.size
        words = unicode.words(converted.replace("*", "").replace("_", ""))
        expect (message, words.join(" ")) == (message, "y {expected}")
      }
    }
  }
}

test "a tú that's missing its accent isn't converted as a possessive" {
  expect marked(known_words, "Tu no puedes. ¿Y tu?", :usted) == "[Tu] no puede. ¿Y [tu]?"
  expect marked(known_words, "Tu me dijiste", :vos) == "[Tu] me dijiste"
  expect marked(known_words, "Tu dijiste", :tu) == "Tu dijiste"
}

test "tu never becomes su unasked when it's the subject of a verb" {
  between = each("", "no ", "me ", "te ", "se lo ", "ya ", "también ", "mismo ", "qué ", "y yo, ")
  for verb in reference_verbs {
    for form in [verb.present[1], verb.preterite[1]] {
      converted = unasked("tu {between}{form}", :usted)
      expect (converted, converted.starts_with("su ")) == (converted, false)
    }
  }
}

test "tu is asked about before an adverb such as siempre, with or without its accent" {
  adverb = each("siempre", "nunca", "jamás", "tampoco", "todavía")
  for typed in [adverb, hastily(adverb)] {
    expect marked(known_words, "tu {typed} dices") == "[tu] {typed} dice"
    expect marked(known_words, "tu {typed} dices", :vos) == "[tu] {typed} decís"
  }
}

// The commands that can also follow a possessive, as a singular noun or an adjective.
const commands_like_nouns = """
  abra adjunta agenda anda arma ayuda borra busca cancela cancele carga cargue cierre cobra cobre
  coma completa compra consulta contesta conteste continua copia copie cuenta deje descarga
  descargue disculpa duda empiece entrega escriba escucha espera estela fija firma firme guarda
  habla haz informe invite léame léeme llama manda mandala mándala mira molesta muestra paga pasa
  pase perdone pregunta presente prueba publica queda saca sal salude saque sépalo suba suma toma
  tomate vela velo viva
  """.words()
  .list()
  .map(word => Text(word))

test "tu is asked about before any command, unless that can be a noun" {
  set_time_limit(120s)
  for verb in reference_verbs {
    attached = [
      ("me", "me"), ("nos", "nos"), ("lo", "lo"), ("la", "la"), ("te", "se"), ("melo", "melo"),
    ].map(((familiar, formal)) => verb.command_with(familiar, formal))
    for forms in ([verb.command] + attached).filter_map(it => it) {
      for word in [forms.vos, forms.tu, forms.usted, hastily(forms.vos), hastily(forms.tu)] {
        // The page doesn't take these two for verbs.
        if word is "se" | "esta" { continue }
        is_asked = marked(known_words, "tu {word}").starts_with("[tu] ")
        expect (word, is_asked) == (word, not commands_like_nouns.has(word))
      }
    }
  }
}

test "tu is asked about before an added verb's command, unless that's shaped like a noun" {
  lexicon = lexicon_with("reservar\nregar like cerrar\npartir")
  expect marked(lexicon, "tu reservá, tu resérvalas, tu reserva, tu regalo, tu parte")
    == "[tu] reserve, [tu] (resérvalas), su (reserva), su (regalo), su (parte)"
}

test "tu becomes su unasked before a noun" {
  noun = each("cuenta", "equipo", "país", "*pedido*", "`token`", "nueva clave")
  expect unasked("tu {noun}", :usted) == "su {noun}"
}

test "Ud. doesn't take a period away from a numbered list's lead-in, or from an ellipsis" {
  expect unasked("Depende de Ud.\n1. Uno", :tu) == "Depende de ti.\n1. Uno"
  expect unasked("Y Ud...", :tu) == "Y tú..."
}

test "a line that ends in Ud. keeps its period, unless the next goes on in lower case" {
  for next in ["Gracias", "¿Sí?", "- uno", "2 cosas", "«Hola»", "> hola", "`npm`", "🙂", ""] {
    expect unasked("De Ud.\n{next}", :tu) == "De ti.\n{next}"
  }

  expect unasked("De Ud.\ndependemos", :tu) == "De ti\ndependemos"
}
