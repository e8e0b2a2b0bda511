import ../grammar/conjugation { Person, Tense }
import ../grammar/helpers as grammar { known_words }
import ../grammar/verb_list { verbs }
import ./helpers { meanings_at }

fn meanings(sentence: Str) -> List<Text> {
  meanings_at(sentence, (word, context) => {
    infinitive =
      known_words.infinitive(word) else return pronoun_meanings(known_words, word, context)
    infinitive_meanings(known_words, infinitive, context)
  })
}

// What the word may become for usted.
fn formal(sentence: Str) -> Text {
  meanings(sentence).map(forms => forms.split_text("/")[2]).join(" ")
}

test "tú becomes ti after a preposition, and joins con" {
  expect meanings("vos") == ["vos/tú/usted"]
  expect meanings("para ^vos") == ["vos/ti/usted"]
  expect meanings("entre ^vos y yo") == ["vos/tú/usted"]
  expect meanings("con vos") == ["con vos/contigo/con usted"]
  expect meanings("contigo") == ["con vos/contigo/con usted"]
}

test "the period of Ud. stays if it ends the sentence" {
  expect meanings("si ^Ud. quiere") == ["vos/tú/ud."]
  expect meanings("a ^Ud., gracias") == ["vos/ti/ud."]
  expect meanings("¿y ^Ud.?") == ["vos/tú/ud."]
  expect meanings("de ^Ud. Gracias") == ["vos./ti./ud."]
  expect meanings("de ^Ud.\n\n- uno") == ["vos./ti./ud."]
  expect meanings("cuento ^con Ud.") == ["con vos./contigo./con ud."]
}

test "possessives" {
  expect meanings("tu cuenta") == ["tu/tu/su"]
  expect meanings("suyas") == ["tuyas/tuyas/suyas"]
  expect meanings("tu puedes") == ["vos/tu/usted"]
}

test "te is settled by its verb where it can be" {
  expect formal("te aviso") == "le"
  expect formal("te escribí") == "le"
  expect formal("te voy a mandar") == "le"
  expect formal("te he enviado") == "le"
  expect formal("te parece") == "le"
  expect formal("se ^te pasó") == "le"
  expect formal("te lo mando") == "se"
  expect formal("no ^te preocupes") == "se"
  expect formal("te podés loguear") == "se"
}

test "te keeps every possibility where it can't be settled" {
  expect formal("te llamo") == "lo la le"
  expect formal("te vamos a estar esperando") == "lo la le"
  expect formal("te logueás") == "le se lo la"
}

test "te on an infinitive or a gerund" {
  expect formal("quería ^contarte") == "contarle"
  expect formal("escribo para ^contarte") == "contarle"
  expect formal("tenés que ^conectarte") == "conectarse"
  expect formal("estoy ^mandándote") == "mandándole"
  expect formal("mandártelo") == "mandárselo"
  expect formal("para ^darte cuenta") == "darle darse"
  expect formal("invito a ^sumarte") == "sumarse sumarle sumarlo sumarla"
}

test "lo and la count only with a verb that's done to people" {
  expect meanings("lo llamo") == ["te/te/lo"]
  expect meanings("saludarla") == ["saludarte/saludarte/saludarla"]
  sentence = each("la casa", "lo reviso", "lo llamás", "revisarlo")
  expect meanings(sentence).is_empty()
}

test "what follows para may be for the reader to do" {
  expect formal("el link que te mandé para ^darte de alta") == "darle darse"
  expect formal("un contacto para ^comunicarte").starts_with("comunicarse")
}

test "no word before para rules out the reader, unless it says why the writer is in touch" {
  for verb in verbs {
    for tense in Tense.all {
      for word in Person.all.filter_map(person => verb.form(tense, person)) {
        is_in_touch = word is "escribo" | "escribimos" | "llamo" | "llamamos"
        expected = if is_in_touch { "darle" } else { "darle darse" }
        expect (word, formal("{word} para ^darte")) == (word, expected)
      }
    }
  }
}
