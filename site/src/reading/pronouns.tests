import ../grammar/conjugation { Person, Tense }
import ../grammar/verb_list { verbs }
import ./helpers { meanings_at }

fn meanings(lexicon: Lexicon, sentence: Str) -> List<Text> {
  meanings_at(sentence, (word, context) => {
    infinitive = lexicon.infinitive(word) else return pronoun_meanings(lexicon, word, context)
    infinitive_meanings(lexicon, infinitive, context)
  })
}

// What the word may become for usted.
fn formal(lexicon: Lexicon, sentence: Str) -> Text {
  meanings(lexicon, sentence).map(forms => forms.split_text("/")[2]).join(" ")
}

test "tú becomes ti after a preposition, and joins con" {
  lexicon = Lexicon()
  expect meanings(lexicon, "vos") == ["vos/tú/usted"]
  expect meanings(lexicon, "para ^vos") == ["vos/ti/usted"]
  expect meanings(lexicon, "entre ^vos y yo") == ["vos/tú/usted"]
  expect meanings(lexicon, "con vos") == ["con vos/contigo/con usted"]
  expect meanings(lexicon, "contigo") == ["con vos/contigo/con usted"]
}

test "the period of Ud. stays if it ends the sentence" {
  lexicon = Lexicon()
  expect meanings(lexicon, "si ^Ud. quiere") == ["vos/tú/ud."]
  expect meanings(lexicon, "a ^Ud., gracias") == ["vos/ti/ud."]
  expect meanings(lexicon, "¿y ^Ud.?") == ["vos/tú/ud."]
  expect meanings(lexicon, "de ^Ud. Gracias") == ["vos./ti./ud."]
  expect meanings(lexicon, "de ^Ud.\n\n- uno") == ["vos./ti./ud."]
  expect meanings(lexicon, "cuento ^con Ud.") == ["con vos./contigo./con ud."]
}

test "possessives" {
  lexicon = Lexicon()
  expect meanings(lexicon, "tu cuenta") == ["tu/tu/su"]
  expect meanings(lexicon, "suyas") == ["tuyas/tuyas/suyas"]
  expect meanings(lexicon, "tu puedes") == ["vos/tu/usted"]
}

test "te is settled by its verb where it can be" {
  lexicon = Lexicon()
  expect formal(lexicon, "te aviso") == "le"
  expect formal(lexicon, "te escribí") == "le"
  expect formal(lexicon, "te voy a mandar") == "le"
  expect formal(lexicon, "te he enviado") == "le"
  expect formal(lexicon, "te parece") == "le"
  expect formal(lexicon, "se ^te pasó") == "le"
  expect formal(lexicon, "te lo mando") == "se"
  expect formal(lexicon, "no ^te preocupes") == "se"
  expect formal(lexicon, "te podés loguear") == "se"
}

test "te keeps every possibility where it can't be settled" {
  lexicon = Lexicon()
  expect formal(lexicon, "te llamo") == "lo la le"
  expect formal(lexicon, "te vamos a estar esperando") == "lo la le"
  expect formal(lexicon, "te logueás") == "le se lo la"
}

test "te on an infinitive or a gerund" {
  lexicon = Lexicon()
  expect formal(lexicon, "quería ^contarte") == "contarle"
  expect formal(lexicon, "escribo para ^contarte") == "contarle"
  expect formal(lexicon, "tenés que ^conectarte") == "conectarse"
  expect formal(lexicon, "estoy ^mandándote") == "mandándole"
  expect formal(lexicon, "mandártelo") == "mandárselo"
  expect formal(lexicon, "para ^darte cuenta") == "darle darse"
  expect formal(lexicon, "invito a ^sumarte") == "sumarse sumarle sumarlo sumarla"
}

test "lo and la count only with a verb that's done to people" {
  lexicon = Lexicon()
  expect meanings(lexicon, "lo llamo") == ["te/te/lo"]
  expect meanings(lexicon, "saludarla") == ["saludarte/saludarte/saludarla"]
  sentence = each("la casa", "lo reviso", "lo llamás", "revisarlo")
  expect meanings(lexicon, sentence).is_empty()
}

test "what follows para may be for the reader to do" {
  lexicon = Lexicon()
  expect formal(lexicon, "el link que te mandé para ^darte de alta") == "darle darse"
  expect formal(lexicon, "un contacto para ^comunicarte").starts_with("comunicarse")
}

test "no word before para rules out the reader, unless it says why the writer is in touch" {
  lexicon = Lexicon()
  for verb in verbs {
    for tense in Tense.all {
      for word in Person.all.filter_map(person => verb.form(tense, person)) {
        is_in_touch = word is "escribo" | "escribimos" | "llamo" | "llamamos"
        expected = if is_in_touch { "darle" } else { "darle darse" }
        expect (word, formal(lexicon, "{word} para ^darte")) == (word, expected)
      }
    }
  }
}
