// The ten verbs whose direct object is the reader: "lo" for a man and "la" for a woman. There are
// two searches for one of them after such a pronoun, and each finds what the other misses:
//
// - `is_object_of_one` is strict, so it's safe for a "la" that may be an article. Only it goes on
//   into what reads as a new sentence, as in "LO\nESPERO".
// - `is_near_one` is loose. Only it gets past an aside or a word that isn't a verb, as in "lo
//   vamos, sin falta, a llamar" and "lo re esperamos". It finds "lo mejor es esperar" too.
import ../grammar/accents { unaccented }
import ../grammar/conjugation { Person, Tense, Verb }
import ../grammar/gender { Gender }
import ../grammar/lexicon { Lexicon }
import ../grammar/verb_list { verbs }
import ./context { Context }
import ./te
import ./word_classes { is_auxiliary, is_conjunction, is_link, may_follow_subject }

pub fn takes_lo_or_la(verb: Verb) -> Bool {
  verb.infinitive is "acompañar" | "atender" | "ayudar" | "contactar" | "escuchar" | "esperar"
    | "invitar" | "llamar" | "mantener" | "saludar"
}

const ten = verbs.filter(takes_lo_or_la)

// These have no accents, since the lexicon doesn't know "llamaré" if it's typed as "llamare".
const conjugated_forms = Set.of(ten.flat_map(verb => {
  Tense.all.flat_map(
    tense => Person.all.filter_map(person => unaccented(try verb.form(tense, person)))
  )
}))

const infinitives_gerunds_and_participles =
  Set.of(ten.flat_map(verb => [verb.infinitive, verb.gerund(), verb.past_participle()]))

const feminine_participles = Set.of(ten.map(verb => Gender.woman.put_on(verb.past_participle())))

// The strict search, which goes by grammar: one of the ten verbs is the pronoun's own.
pub fn is_object_of_one(lexicon: Lexicon, pronoun: Context) -> Bool {
  // The pronoun never ends a clause, so what seems to end one is a wrapped line, as in
  // "LO\nESPERO".
  verb = if pronoun.next().word().is_empty() { pronoun.next().next() } else { pronoun.next() }

  // In "te lo mantengo" and "lo llamás", the reader has another part.
  pronoun.previous().word() != "te"
    and te.subject(lexicon, verb.word()) != :reader
    and (conjugated_forms.has(unaccented(verb.first_word())) or leads_to_one(lexicon, verb))
}

// As in "lo voy a llamar" and "lo acabo de llamar". The first verb may be any word, and needn't be
// listed, since a needless question does less harm than a wrong pronoun.
fn leads_to_one(lexicon: Lexicon, first: Context) -> Bool {
  if first.word().is_empty() { return false }

  // After an auxiliary, the verb may be anywhere in the clause, as in "lo vamos sin falta a
  // llamar".
  is_open = lexicon.forms_of(first.word()).any(form => is_auxiliary(form.verb.infinitive))
  var at = first.next()
  while not infinitives_gerunds_and_participles.has(at.first_word()) {
    word = at.word()
    ends_clause = word.is_empty() or is_conjunction(word) or word is "lo" | "la"
    if not may_stand_between_verbs(lexicon, word) and (ends_clause or not is_open) { return false }
    at = at.next()
  }

  true
}

fn may_stand_between_verbs(lexicon: Lexicon, word: Str) -> Bool {
  is_link(word)
    or may_follow_subject(word)
    or word is "de" | "por" | "siempre" | "ahora" | "hoy" | "aquí" | "acá" | "todavía" | "aún"
    or ["mente", "ar", "er", "ir", "ndo", "ado", "ido"].any(ending => word.ends_with(ending))
    or lexicon.participle(word) is not none
}

// The loose search, which goes by distance and doesn't ask whose the pronoun is. One of the ten
// verbs is among its next two words, or comes later in the sentence as an infinitive, gerund or
// participle with no pronoun. A participle may agree with a "la", as in "verla atendida".
pub fn is_near_one(lexicon: Lexicon, pronoun: Context) -> Bool {
  is_feminine = pronoun.word().ends_with("la")
  var at = pronoun, distance = 0
  while at.next_in_sentence() is some(next) {
    at = next
    distance += 1
    word = at.first_word()
    if infinitives_gerunds_and_participles.has(word) { return true }
    if is_feminine and feminine_participles.has(word) { return true }
    if distance <= 2 and is_any_form(lexicon, word) { return true }
  }

  false
}

fn is_any_form(lexicon: Lexicon, word: Str) -> Bool {
  conjugated_forms.has(unaccented(word))
    or lexicon.forms_of(word).any(form => takes_lo_or_la(form.verb))
    or lexicon.commands_in(word).any(command => takes_lo_or_la(command.form.verb))
    or (lexicon.infinitive(word) is some(infinitive) and takes_lo_or_la(infinitive.verb))
}
