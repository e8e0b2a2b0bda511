// Guesses at which uncertain words aren't worth a question, such as "pruebas" in "las pruebas". A
// hunch never converts anything. It only sets the word aside.
import ../grammar/lexicon { Lexicon, Pronouns, direct_pronouns, object_pronouns }
import ../grammar/lookalikes { is_ordinary, rarely_reader }
import ./context { Context }
import ./nouns { is_lookalike, is_lookalike_or_its_singular }
import ./te
import ./verbs { rules_out_command }
import ./word_classes

pub fn sets_aside(lexicon: Lexicon, context: Context) -> Bool {
  if leading_verb(lexicon, context) is some(verb) { return sets_aside_verb(lexicon, verb) }

  (word, next) = (context.word(), context.next())
  if word.ends_with("s") and rules_out_plural(context.previous()) { return false }
  match word {
    "se" if direct_pronouns.has(next.word()) => te.subject(lexicon, next.next().word()) == :reader
    "se" => true
    "le" => te.subject(lexicon, next.word()) == :reader
    "lo" | "la" => is_lookalike_or_its_singular(lexicon, next.word()) and word == "la"
    _ if lexicon.forms_of(word).is_empty() => {
      is_ordinary(word) or rarely_reader.has(word) or looks_like_noun(lexicon, context)
    }
    else => sets_aside_verb(lexicon, context)
  }
}

// "La" can't be a plural's article, and the "las" of "me las mandas" is a pronoun.
fn rules_out_plural(context: Context) -> Bool {
  context.word() == "la"
    or (context.word() is "los" | "las" and context.previous().word() is "me" | "nos" | "no")
}

// In "no se preocupe" and "puede conectarse", the "se" is the reader just if the conjugated verb
// is. This finds that verb.
pub fn leading_verb(lexicon: Lexicon, context: Context) -> Context? {
  if context.word() == "se" {
    next = context.next()
    return if lexicon.forms_of(next.word()).any(form => form.person == :third) {
      next
    } else {
      none
    }
  }

  if lexicon.infinitive(context.word())?.pronouns != some(Pronouns { first: "se" }) { return none }
  previous = context.previous()
  verb = if word_classes.is_link(previous.word()) { previous.previous() } else { previous }
  is_auxiliary = lexicon.forms_of(verb.word()).any(form => {
    form.person == :third and word_classes.is_auxiliary(form.verb.infinitive)
  })

  if is_auxiliary { verb } else { none }
}

fn sets_aside_verb(lexicon: Lexicon, context: Context) -> Bool {
  word = context.word()

  // This comes first, for the sake of "para usted".
  if is_ordinary(word) { return true }

  subject = before_pronouns(context)
  if word_classes.is_usted(subject.word()) or word_classes.is_usted(context.next().word()) {
    return false
  }

  if rarely_reader.has(word) or looks_like_noun(lexicon, context) { return true }
  if te.statements(lexicon, word).any(form => form.is_familiar()) {
    return is_object_of_verb(lexicon, context)
  }

  // Nobody but the reader can be the subject of "veni".
  if lexicon.forms_of(word).all(form => form.lacks_accent and form.is_familiar()) { return false }

  could_be_command =
    lexicon.forms_of(word).any(form => form.tense == :command) and not rules_out_command(context)
  could_be_usted =
    lexicon.forms_of(word).any(form => form.person == :third and form.tense != :command)
  if not (could_be_command or could_be_usted) { return true }
  has_te(lexicon, context) or has_other_subject(context)
}

fn looks_like_noun(lexicon: Lexicon, context: Context) -> Bool {
  previous = context.previous().word()
  may_be_determiner =
    direct_pronouns.has(previous) or word_classes.is_demonstrative(previous) or previous == "tu"
  may_precede_noun =
    (may_be_determiner and previous != "lo") or word_classes.is_preposition(previous)
  word_classes.is_determiner(previous)
    or (may_precede_noun and is_lookalike_or_its_singular(lexicon, context.word()))
}

// Two conjugated verbs don't stand together, so "dudas" in "tienes dudas" is a noun.
fn is_object_of_verb(lexicon: Lexicon, context: Context) -> Bool {
  follows_verb(lexicon, context) and is_lookalike(lexicon, context.word())
}

fn follows_verb(lexicon: Lexicon, context: Context) -> Bool {
  previous = context.previous().word()
  is_verb =
    previous == "hay" or not (lexicon.forms_of(previous).is_empty() or is_ordinary(previous))
  is_verb and not word_classes.is_conjunction(previous)
}

// As "la" is in "gracias por la ayuda". A man may be called "la" in "Ana la espera", so the noun
// after it isn't enough.
pub fn sets_aside_as_article(lexicon: Lexicon, context: Context) -> Bool {
  (previous, next) = (context.previous().word(), context.next().word())
  is_object = word_classes.is_preposition(previous)
    or previous == "toda"
    or follows_verb(lexicon, context)
    or lexicon.infinitive(previous) is not none
  is_object and (is_lookalike_or_its_singular(lexicon, next) or lexicon.forms_of(next).is_empty())
}

// If the reader is the object, as in "te llega" or "quería avisarte", the subject is someone else.
fn has_te(lexicon: Lexicon, context: Context) -> Bool {
  var previous = context.previous()
  if direct_pronouns.has(previous.word()) { previous = previous.previous() }
  previous.word() == "te" or lexicon.infinitive(context.next().word())?.pronouns.first == some("te")
}

// Whether the verb's own part of the sentence starts with a subject, as "el informe nuevo" is.
fn has_other_subject(context: Context) -> Bool {
  // In "el informe lo puede ver", that's the object.
  if direct_pronouns.has(context.previous().word()) { return false }

  var first = context
  while not starts_phrase(first) { first = first.previous() }
  if first.start() == context.start() { return false }

  word = first.word()
  has_determiner = (word_classes.is_determiner(word) and word is not "al" | "del")
    or word_classes.is_demonstrative(word)
    or (word is "la" | "tu" and first.next().start() != context.start())
  first.is_name()
    or word_classes.is_other_subject(word)
    or (has_determiner and not word_classes.is_time(first.next().word()))
}

fn starts_phrase(context: Context) -> Bool {
  previous = context.previous().word()
  previous.is_empty() or word_classes.is_conjunction(previous)
}

// Steps back over what may stand between a subject and its verb.
fn before_pronouns(context: Context) -> Context {
  var at = context.previous()
  while object_pronouns.has(at.word()) or word_classes.may_follow_subject(at.word()) {
    at = at.previous()
  }

  at
}
