// What a pronoun or a possessive may mean.
import ../grammar/address { Forms, shared }
import ../grammar/lexicon { Infinitive, Lexicon, direct_pronouns }
import ./context { Context }
import ./meaning { Meaning }
import ./te
import ./word_classes { is_preposition, is_usted }

type Pronoun = personal | with_you | possessive(Forms) | te | object | se

fn pronoun(word: Str) -> Pronoun? {
  if is_usted(word) or word is "vos" | "tú" | "ti" { return :personal }
  if word == "contigo" or word.starts_with("con ") { return :with_you }

  match word {
    "tu" | "su" => :possessive(shared("tu", "su"))
    "tus" | "sus" => :possessive(shared("tus", "sus"))
    "tuyo" | "suyo" => :possessive(shared("tuyo", "suyo"))
    "tuya" | "suya" => :possessive(shared("tuya", "suya"))
    "tuyos" | "suyos" => :possessive(shared("tuyos", "suyos"))
    "tuyas" | "suyas" => :possessive(shared("tuyas", "suyas"))
    "te" => :te
    "le" | "lo" | "la" => :object
    "se" => :se
    else => none
  }
}

pub fn is_pronoun(word: Str) -> Bool { pronoun(word) is not none }

pub fn pronoun_meanings(lexicon: Lexicon, word: Str, context: Context) -> List<Meaning> {
  match pronoun(word) else return [] {
    :personal => [personal(word, context)]
    :with_you => [with_you(word, context)]
    :possessive(_) if word == "tu" and is_familiar_verb(lexicon, context.next().word()) => {
      [
        Meaning {
          gloss: "subject, missing its accent",
          forms: Forms { vos: "vos", tu: "tu", usted: "usted" },
        },
      ]
    }
    :possessive(forms) => [Meaning { gloss: "possessive", forms }]
    :te => te.before_verb(lexicon, context)
    :object if word == "le" or could_be_person(lexicon, context) => {
      [Meaning { gloss: "object", forms: shared("te", word) }]
    }
    :object => []
    :se => [Meaning { gloss: "reflexive", forms: shared("te", "se") }]
  }
}

// The pronoun on an infinitive or a gerund, as in "avisarte".
pub fn infinitive_meanings(
  lexicon: Lexicon,
  infinitive: Infinitive,
  context: Context,
) -> List<Meaning> {
  (first, second) = (infinitive.pronouns.first, infinitive.pronouns.second)
  pronouns: List<Meaning> = match first {
    "te" => te.on_infinitive(lexicon, infinitive, context)
    "le" | "se" => [Meaning { gloss: "with “{first}”", forms: shared("te", first) }]
    "lo" | "la" if infinitive.verb.object == :direct => {
      [Meaning { gloss: "with “{first}”", forms: shared("te", first) }]
    }
    else => []
  }

  bare = shared(infinitive.bare, infinitive.bare)
  pronouns.map(it => Meaning { ..it, forms: bare.attach(it.forms.map(form => form + second)) })
}

fn personal(word: Str, context: Context) -> Meaning {
  is_object = word == "ti" or (word != "tú" and is_preposition(context.previous().word()))
  forms = Forms {
    vos: "vos",
    tu: if is_object { "ti" } else { "tú" },
    usted: if is_usted(word) { word } else { "usted" },
  }

  gloss = if is_object { "pronoun, after a preposition" } else { "pronoun" }
  Meaning { gloss, forms: with_full_stop(forms, word, context) }
}

fn with_you(word: Str, context: Context) -> Meaning {
  usted = if word is "contigo" | "con vos" { "con usted" } else { word }
  forms = Forms { vos: "con vos", tu: "contigo", usted }
  Meaning { gloss: "pronoun, after “con”", forms: with_full_stop(forms, word, context) }
}

// In "Depende de Ud." one period does two jobs, so it has to outlast the abbreviation.
fn with_full_stop(forms: Forms, word: Str, context: Context) -> Forms {
  if not (word.ends_with(".") and context.ends_sentence()) { return forms }
  Forms { ..forms, vos: "{forms.vos}.", tu: "{forms.tu}." }
}

// "Lo" and "la" are nearly always articles or things. They may be the reader before a verb that's
// done to people, as in "lo llamo".
fn could_be_person(lexicon: Lexicon, context: Context) -> Bool {
  verb = context.next()
  te.main_verb(lexicon, verb)?.object is some(:direct)
    and te.subject(lexicon, verb.word()) != :reader
}

// Only a form that ends in s is ruled out as a noun here, since "tu" can't own a plural.
fn is_familiar_verb(lexicon: Lexicon, word: Str) -> Bool {
  word.ends_with("s") and te.subject(lexicon, word) == :reader
}
