// A draft that's already in usted may have been written to a client of the other gender.
import ../grammar/accents { unaccented }
import ../grammar/address { shared }
import ../grammar/conjugation { Person, Tense }
import ../grammar/gender { Gender }
import ../grammar/lexicon { Lexicon }
import ../grammar/verb_list { verbs }
import ./context { Context }
import ./meaning { Meaning }
import ./te
import ./unlisted
import ./word_classes { is_auxiliary, is_conjunction, is_link, may_follow_subject, takes_lo_or_la }

// What the word means if it's a "lo" that stands for a woman, or a "la" that stands for a man. Its
// forms have the pronoun as it was typed, so an answer to it suits a client of any gender.
pub fn meaning(lexicon: Lexicon, word: Str, context: Context, client: Gender) -> Meaning? {
  (pronoun, gender) = try wrong_pronoun(client)
  if not word.ends_with(pronoun) { return none }
  (gloss, forms) = ("direct object, to {client.label}", shared("te", pronoun))
  if word == pronoun {
    // A "la" that stands alone is nearly always an article.
    is_asked = may_be_reader(lexicon, context)
      or (word == "lo" and precedes_one_of_ten(lexicon, context, gender))
    return if is_asked { Meaning { gloss, forms, gender } } else { none }
  }

  // In "mandártelo" the reader is the "te", which a question would keep from converting.
  infinitive = try lexicon.infinitive(word)
  between = infinitive.pronouns.text().trim_suffix(pronoun)
  if between == "te" { return none }

  is_on_one_of_ten = between.is_empty() and takes_lo_or_la(infinitive.verb.infinitive)
  if not (is_on_one_of_ten or precedes_one_of_ten(lexicon, context, gender)) { return none }
  Meaning {
    gloss,
    forms: shared(infinitive.bare, infinitive.bare).attach(forms.map(form => between + form)),
    lacks_accent: infinitive.lacks_accent,
    gender,
  }
}

// As in "lograrlo contactar". An unlisted verb can't be changed, so there's nothing to ask.
pub fn is_on_unlisted_verb(lexicon: Lexicon, context: Context, client: Gender) -> Bool {
  (pronoun, gender) = wrong_pronoun(client) else return false
  context.word().ends_with(pronoun)
    and lexicon.infinitive(context.word()) is none
    and unlisted.before_lo_or_la(context.word()) is not none
    and precedes_one_of_ten(lexicon, context, gender)
}

// The pronoun that doesn't suit the client, and the gender that it has.
fn wrong_pronoun(client: Gender) -> (Text, Gender)? {
  match client {
    :man => ("la", Gender.woman)
    :woman => ("lo", Gender.man)
    :not_said => none
  }
}

// Whether one of the ten verbs is among the next two words, or comes later in the sentence as an
// infinitive, gerund or participle with no pronoun. Spelling can't tell whose pronoun it is, so
// this doesn't try to.
fn precedes_one_of_ten(lexicon: Lexicon, pronoun: Context, gender: Gender) -> Bool {
  var at = pronoun, distance = 0
  while at.next_in_sentence() is some(next) {
    at = next
    distance += 1
    word = at.first_word()
    if other_forms.has(word) or (gender == :woman and feminine_participles.has(word)) {
      return true
    }

    if distance <= 2 and is_one_of_ten(lexicon, word) { return true }
  }

  false
}

fn is_one_of_ten(lexicon: Lexicon, word: Str) -> Bool {
  conjugated_forms.has(unaccented(word))
    or lexicon.forms_of(word).any(form => takes_lo_or_la(form.verb.infinitive))
    or lexicon.commands_in(word).any(command => takes_lo_or_la(command.form.verb.infinitive))
    or (lexicon.infinitive(word) is some(infinitive) and takes_lo_or_la(infinitive.verb.infinitive))
}

// In "te lo mantengo" and "lo llamás", the reader has another part.
fn may_be_reader(lexicon: Lexicon, context: Context) -> Bool {
  // The pronoun never ends a clause, so what seems to end one is a wrapped line, as in
  // "LO\nESPERO".
  next = if context.next().word().is_empty() { context.next().next() } else { context.next() }
  context.previous().word() != "te"
    and te.subject(lexicon, next.word()) != :reader
    and (conjugated_forms.has(unaccented(next.first_word())) or leads_to_verb(lexicon, next))
}

const ten_verbs = verbs.filter(verb => takes_lo_or_la(verb.infinitive))

// These have no accents, since the lexicon doesn't know "llamaré" if it's typed as "llamare".
const conjugated_forms = Set.of(ten_verbs.flat_map(verb => {
  Tense.all.flat_map(
    tense => Person.all.filter_map(person => unaccented(try verb.form(tense, person)))
  )
}))

const other_forms =
  Set.of(ten_verbs.flat_map(verb => [verb.infinitive, verb.gerund(), verb.past_participle()]))

const feminine_participles =
  Set.of(ten_verbs.map(verb => Gender.woman.put_on(verb.past_participle())))

// As in "lo voy a llamar" and "lo acabo de llamar". The first verb may be any word, and needn't be
// listed, since a needless question does less harm than a wrong pronoun.
fn leads_to_verb(lexicon: Lexicon, first: Context) -> Bool {
  if first.word().is_empty() { return false }

  // After an auxiliary, the verb may be anywhere in the clause, as in "lo vamos sin falta a
  // llamar".
  is_open = lexicon.forms_of(first.word()).any(form => is_auxiliary(form.verb.infinitive))
  var at = first.next()
  while not other_forms.has(at.first_word()) {
    word = at.word()
    ends_clause = word.is_empty() or is_conjunction(word) or word is "lo" | "la"
    if not may_stand_between_verbs(lexicon, word) and (ends_clause or not is_open) { return false }
    at = at.next()
  }

  true
}

fn may_stand_between_verbs(lexicon: Lexicon, word: Str) -> Bool {
  is_link(word)
    or may_follow_subject(word)
    or word is "de" | "por" | "siempre" | "ahora" | "hoy" | "aquí" | "acá" | "todavía" | "aún"
    or ["mente", "ar", "er", "ir", "ndo", "ado", "ido"].any(ending => word.ends_with(ending))
    or lexicon.participle(word) is not none
}
