// A draft that's already in usted may have been written to a client of the other gender.
import ../grammar/address { shared }
import ../grammar/gender { Gender }
import ../grammar/lexicon { Lexicon }
import ./capitals
import ./context { Context }
import ./hunches
import ./meaning { Meaning }
import ./mention { Mention }
import ./ten_verbs { is_near_one, is_object_of_one, takes_lo_or_la }
import ./unlisted

// Such a pronoun has one meaning, and is always in doubt, since "lo llamo" may be about Juan.
pub fn mention(
  lexicon: Lexicon,
  word: Str,
  typed: Str,
  context: Context,
  client: Gender,
) -> Mention? {
  Mention {
    meanings: capitals.as_typed([try meaning(lexicon, word, context, client)], typed, context),
    gender: client,
    doubt: :third_person,
    is_set_aside: word == "la" and hunches.sets_aside_as_article(lexicon, context),
  }
}

// What the word means if it's a "lo" that stands for a woman, or a "la" that stands for a man. Its
// forms have the pronoun as it was typed, so an answer to it suits a client of any gender.
pub fn meaning(lexicon: Lexicon, word: Str, context: Context, client: Gender) -> Meaning? {
  (pronoun, gender) = try wrong_pronoun(client)
  if not word.ends_with(pronoun) { return none }
  (gloss, forms) = ("direct object, to {client.label}", shared("te", pronoun))
  if word == pronoun {
    // A "la" that stands alone is nearly always an article, so it gets only the strict search.
    is_asked =
      is_object_of_one(lexicon, context) or (word == "lo" and is_near_one(lexicon, context))
    return if is_asked { Meaning { gloss, forms, gender } } else { none }
  }

  // In "mandártelo" the reader is the "te", which a question would keep from converting.
  infinitive = try lexicon.infinitive(word)
  between = infinitive.pronouns.text().trim_suffix(pronoun)
  if between == "te" { return none }

  is_on_one_of_ten = between.is_empty() and takes_lo_or_la(infinitive.verb)
  if not (is_on_one_of_ten or is_near_one(lexicon, context)) { return none }
  Meaning {
    gloss,
    forms: shared(infinitive.bare, infinitive.bare).attach(forms.map(form => between + form)),
    lacks_accent: infinitive.lacks_accent,
    gender,
  }
}

// As in "lograrlo contactar". An unlisted verb can't be changed, so there's nothing to ask.
pub fn is_on_unlisted_verb(lexicon: Lexicon, context: Context, client: Gender) -> Bool {
  (pronoun, _) = wrong_pronoun(client) else return false
  context.word().ends_with(pronoun)
    and lexicon.infinitive(context.word()) is none
    and unlisted.before_lo_or_la(context.word()) is not none
    and is_near_one(lexicon, context)
}

// The pronoun that doesn't suit the client, and the gender that it has.
fn wrong_pronoun(client: Gender) -> (Text, Gender)? {
  match client {
    :man => ("la", Gender.woman)
    :woman => ("lo", Gender.man)
    :not_said => none
  }
}
