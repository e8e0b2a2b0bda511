// A draft that's already in usted may have been written to a client of the other gender.
import ../grammar/address { shared }
import ../grammar/gender { Gender }
import ../grammar/lexicon { Lexicon, Pronouns }
import ./context { Context }
import ./meaning { Meaning }
import ./te
import ./word_classes { takes_lo_or_la }

// What the word means if it's a "lo" that stands for a woman, or a "la" that stands for a man. Its
// forms have the pronoun as it was typed, so an answer to it suits a client of any gender.
pub fn meaning(lexicon: Lexicon, word: Str, context: Context, client: Gender) -> Meaning? {
  (pronoun, gender) = match client {
    :man => ("la", Gender.woman)
    :woman => ("lo", Gender.man)
    :not_said => return none
  }

  if not word.ends_with(pronoun) { return none }
  (gloss, forms) = ("direct object, to {client.label}", shared("te", pronoun))
  if word == pronoun {
    return if may_be_reader(lexicon, context) { Meaning { gloss, forms, gender } } else { none }
  }

  infinitive = try lexicon.infinitive(word)
  if infinitive.pronouns != Pronouns { first: pronoun }
      or not takes_lo_or_la(infinitive.verb.infinitive) {
    return none
  }

  Meaning {
    gloss,
    forms: shared(infinitive.bare, infinitive.bare).attach(forms),
    lacks_accent: infinitive.lacks_accent,
    gender,
  }
}

// In "te lo mantengo" and "lo llamás", the reader has another part.
fn may_be_reader(lexicon: Lexicon, context: Context) -> Bool {
  next = context.next()
  context.previous().word() != "te"
    and te.subject(lexicon, next.word()) != :reader
    and te.main_verb(lexicon, next) is some(verb)
    and takes_lo_or_la(verb.infinitive)
}
