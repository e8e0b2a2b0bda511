// What a pronoun or a possessive may mean.
import ../grammar/accents { unaccented }
import ../grammar/address { Forms, shared }
import ../grammar/lexicon { Infinitive, Lexicon, object_pronouns }
import ../grammar/lookalikes { is_ordinary }
import ./context { Context }
import ./letters { emphasis }
import ./meaning { Meaning }
import ./nouns { is_command_and_no_noun }
import ./te
import ./word_classes {
  is_conjunction, is_determiner, is_preposition, is_usted, may_follow_subject,
}

type Pronoun = personal | with_you | possessive(Forms) | te | object | se

fn pronoun(word: Str) -> Pronoun? {
  if is_usted(word) or word is "vos" | "tú" | "ti" { return :personal }
  if word == "contigo" or (word.starts_with("con") and word.has(' ')) { return :with_you }

  match word {
    "tu" | "su" => :possessive(shared("tu", "su"))
    "tus" | "sus" => :possessive(shared("tus", "sus"))
    "tuyo" | "suyo" => :possessive(shared("tuyo", "suyo"))
    "tuya" | "suya" => :possessive(shared("tuya", "suya"))
    "tuyos" | "suyos" => :possessive(shared("tuyos", "suyos"))
    "tuyas" | "suyas" => :possessive(shared("tuyas", "suyas"))
    "te" => :te
    "le" | "lo" | "la" => :object
    "se" => :se
    else => none
  }
}

pub fn is_pronoun(word: Str) -> Bool { pronoun(word) is not none }

pub fn pronoun_meanings(lexicon: Lexicon, word: Str, context: Context) -> List<Meaning> {
  match pronoun(word) else return [] {
    :personal => cases(word, context).map(case => personal(word, case, context))
    :with_you => [with_you(word, context)]
    :possessive(forms) => {
      possessive = Meaning { gloss: "possessive", forms }
      if word == "tu" {
        with_subject(lexicon, possessive, context.next().word())
      } else {
        [possessive]
      }
    }
    :te => te.before_verb(lexicon, context)
    :object if word == "le" or could_be_person(lexicon, context) => {
      [Meaning { gloss: "object", forms: shared("te", word) }]
    }
    :object => []
    :se => [Meaning { gloss: "reflexive", forms: shared("te", "se") }]
  }
}

// The pronoun on an infinitive or a gerund, as in "avisarte".
pub fn infinitive_meanings(
  lexicon: Lexicon,
  infinitive: Infinitive,
  context: Context,
) -> List<Meaning> {
  (first, second) = (infinitive.pronouns.first, infinitive.pronouns.second)
  pronouns: List<Meaning> = match first {
    "te" => te.on_infinitive(lexicon, infinitive, context)
    "le" | "se" => [Meaning { gloss: "with “{first}”", forms: shared("te", first) }]
    // With its accent left off, this matters only to a client of the other gender.
    "lo" | "la" if infinitive.verb.object == :direct and not infinitive.lacks_accent => {
      [Meaning { gloss: "with “{first}”", forms: shared("te", first) }]
    }
    else => []
  }

  bare = shared(infinitive.bare, infinitive.bare)
  pronouns.map(it => {
    forms = bare.attach(it.forms.map(form => form + second))
    Meaning { ..it, forms, lacks_accent: infinitive.lacks_accent }
  })
}

table Case | tu: Str | gloss: Str {
  subject  | "tú"    | "pronoun"
  governed | "ti"    | "pronoun, after a preposition"
}

fn cases(word: Str, context: Context) -> List<Case> {
  if word == "ti" { return [:governed] }
  if word == "tú" { return [:subject] }

  // "Hasta vos" may mean "even you", and "el sobre" is an envelope.
  previous = context.previous()
  may_be_either = previous.word() is "hasta" | "bajo"
    or (is_preposition(previous.word()) and is_determiner(previous.previous().word()))
    or might_name_an_address(word, context)
  if may_be_either { return [:governed, :subject] }
  if is_preposition(previous.word()) { [:governed] } else { [:subject] }
}

// In "tratame de vos" the pronoun is a noun, the name of a way of speaking.
pub fn might_name_an_address(word: Str, context: Context) -> Bool {
  var at = context.previous()
  if at.word() != "de" or pronoun(word) is not some(:personal) { return false }

  // A few words may come between, as in "tratar a la gente de usted".
  for _ in 0..4 {
    at = at.previous()
    if at.word().is_empty() { break }
    if ["trat", "trát", "habl", "hábl"].any(stem => at.word().starts_with(stem)) { return true }
  }

  false
}

fn personal(word: Str, case: Case, context: Context) -> Meaning {
  forms = Forms { vos: "vos", tu: case.tu, usted: if is_usted(word) { word } else { "usted" } }
  Meaning { gloss: case.gloss, forms: with_full_stop(forms, word, context) }
}

// Marks for emphasis may come between the two words, so that "con *vos*" becomes "*contigo*".
fn with_you(word: Str, context: Context) -> Meaning {
  (con, second) = word.cut(' ')
  marked = second else "vos"
  typed = marked.trim_start_chars(emphasis)
  opening = marked.trim_suffix(typed)
  closing = if second is none { "" } else { con.trim_prefix("con") }
  forms = Forms {
    vos: "con{closing} {opening}vos",
    tu: "{opening}contigo{closing}",
    usted: "con{closing} {opening}{if is_usted(typed) { typed } else { "usted" }}",
  }

  Meaning { gloss: "pronoun, after “con”", forms: with_full_stop(forms, word, context) }
}

// In "Depende de Ud." one period does two jobs, so it has to outlast the abbreviation.
fn with_full_stop(forms: Forms, word: Str, context: Context) -> Forms {
  if not (word.ends_with(".") and context.keeps_period()) { return forms }
  Forms { ..forms, vos: "{forms.vos}.", tu: "{forms.tu}." }
}

// "Lo" and "la" are nearly always articles or things. They may be the reader before a verb that's
// done to people, as in "lo llamo".
fn could_be_person(lexicon: Lexicon, context: Context) -> Bool {
  verb = context.next()
  te.main_verb(lexicon, verb)?.object is some(:direct)
    and te.subject(lexicon, verb.word()) != :reader
}

// "Tu" may be a "tú" that's missing its accent, unless a noun could come next.
fn with_subject(lexicon: Lexicon, possessive: Meaning, next: Str) -> List<Meaning> {
  subject = Meaning {
    gloss: "subject, missing its accent",
    forms: Forms { vos: "vos", tu: "tu", usted: "usted" },
  }

  // Only a form that ends in s is ruled out as a noun, since "tu" can't own a plural. An added
  // verb's form may be a singular, for all that's known.
  forms = te.statements(lexicon, next).filter(form => form.is_familiar())
  if next.ends_with("s") and forms.any(form => not form.verb.is_added) { return [subject] }

  is_verb =
    (not forms.is_empty() or is_command_and_no_noun(lexicon, next)) and not is_ordinary(next)
  is_small_word = object_pronouns.has(next)
    or may_follow_subject(next)
    or is_conjunction(next)
    or is_preposition(next)
    or next is "" | "qué" | "cómo" | "cuándo" | "dónde"
    or unaccented(next) is "siempre" | "nunca" | "jamas" | "tampoco" | "todavia"
  if is_verb or is_small_word { [subject, possessive] } else { [possessive] }
}
