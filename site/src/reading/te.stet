// Vos and tú have one object pronoun, "te", where usted has four: le, lo, la and se. This works out
// which it is from the verbs around it, and gives all that are possible if they don't say.
import ../grammar/address { Forms, shared }
import ../grammar/conjugation { Verb }
import ../grammar/gender { Gender }
import ../grammar/lexicon { Form, Infinitive, Lexicon, direct_pronouns }
import ./context { Context }
import ./meaning { Meaning }
import ./ten_verbs { takes_lo_or_la }
import ./word_classes { is_article, is_auxiliary, is_link }

pub type Subject = reader | someone_else | unknown

table Role  | formal: Str | gender: Gender | gloss: Str {
  indirect  | "le"        | :not_said      | "to or for the reader"
  man       | "lo"        | :man           | "direct object, to a man"
  woman     | "la"        | :woman         | "direct object, to a woman"
  reflexive | "se"        | :not_said      | "done to oneself"
  doubled   | "se"        | :not_said      | "before another pronoun"
}

pub fn before_verb(lexicon: Lexicon, context: Context) -> List<Meaning> {
  next = context.next()
  if direct_pronouns.has(next.word()) { return meanings([:doubled]) }
  if context.previous().word() == "se" or is_like_gustar(next.word()) {
    return meanings([:indirect])
  }

  meanings(roles(subject(lexicon, next.word()), main_verb(lexicon, next)))
}

// All that a "te" before an added verb could be, while that verb was still unlisted.
pub fn before_it_was_added(lexicon: Lexicon, context: Context) -> List<Meaning> {
  is_before_added_verb = context.word() == "te"
    and statements(lexicon, context.next().word()).any(form => form.verb.is_added)
  if is_before_added_verb { meanings(roles(:unknown, none)) } else { [] }
}

pub fn on_infinitive(lexicon: Lexicon, infinitive: Infinitive, context: Context) -> List<Meaning> {
  if not infinitive.pronouns.second.is_empty() { return meanings([:doubled]) }
  meanings(roles(infinitive_subject(lexicon, context), infinitive.verb))
}

// Of the meanings that a "te" has, the one that a client's gender settles it as, if any.
pub fn presumed(lexicon: Lexicon, context: Context, possible: [Meaning], gender: Gender) -> Forms? {
  claim if result is some(forms) {
    gender != :not_said and possible.any(it => it.gender == gender and it.forms == forms)
  }

  // It has to offer just lo, la and le.
  if gender == :not_said or possible.map(it => it.gender) != [Gender.man, :woman, :not_said] {
    return none
  }

  (verb, at) = if context.word() == "te" {
    try find_main_verb(lexicon, context.next())
  } else {
    ((try lexicon.infinitive(context.word())).verb, context)
  }

  // In "te llamo un taxi", the direct object is the taxi.
  if not takes_lo_or_la(verb) or is_article(at.next().word()) { return none }
  possible.first_where(meaning => meaning.gender == gender)?.forms
}

fn roles(doer: Subject, verb: Frozen<Verb>?) -> List<Role> {
  match (doer, verb?.object else :unclear) {
    (:reader, _) => [:reflexive]
    (:someone_else, :indirect) => [:indirect]
    (:someone_else, :direct) => [:man, :woman, :indirect]
    (:someone_else, _) => [:indirect, :man, :woman]
    (:unknown, :indirect) => [:indirect, :reflexive]
    (:unknown, :direct) => [:man, :woman, :indirect, :reflexive]
    (:unknown, :reflexive) => [:reflexive, :indirect, :man, :woman]
    (:unknown, :unclear) => [:indirect, :reflexive, :man, :woman]
  }
}

fn meanings(possible: [Role]) -> List<Meaning> {
  possible.map(role => Meaning {
    gloss: role.gloss,
    forms: shared("te", role.formal),
    gender: role.gender,
  })
}

// A verb that follows its pronoun is never a command.
pub fn statements(lexicon: Lexicon, word: Str) -> List<Form> {
  lexicon.forms_of(word).filter(form => form.tense != :command)
}

pub fn subject(lexicon: Lexicon, word: Str) -> Subject {
  forms = statements(lexicon, word)
  if forms.is_empty() { return :unknown }
  if forms.all(form => form.is_familiar()) { return :reader }

  // "Viste" may be either, once vestir is added.
  if forms.any(form => form.is_familiar()) { :unknown } else { :someone_else }
}

// The verb that the pronoun belongs to. In "te voy a llamar", that's the last one.
pub fn main_verb(lexicon: Lexicon, context: Context) -> Frozen<Verb>? {
  (try find_main_verb(lexicon, context)).0
}

fn find_main_verb(lexicon: Lexicon, context: Context) -> (Frozen<Verb>, Context)? {
  built_in_first = statements(lexicon, context.word()).sorted_by(form => form.verb.is_added)
  var verb = (try built_in_first.first()).verb, at = context
  while is_auxiliary(verb.infinitive) {
    at = if is_link(at.next().word()) { at.next().next() } else { at.next() }
    verb = lexicon.infinitive(at.word())?.verb else try lexicon.participle(at.word())
  }

  (verb, at)
}

fn infinitive_subject(lexicon: Lexicon, context: Context) -> Subject {
  previous = context.previous()

  // In "te escribo para contarte" the writer does both, but not in "el link que mandé para
  // sumarte".
  if previous.word() == "para" {
    is_in_touch = previous.previous().word() is "escribo" | "escribimos" | "llamo" | "llamamos"
    return if is_in_touch { :someone_else } else { :unknown }
  }

  governor = if is_link(previous.word()) { previous.previous() } else { previous }
  forms = statements(lexicon, governor.word()).filter(form => is_auxiliary(form.verb.infinitive))
  if forms.is_empty() { return :unknown }

  match subject(lexicon, governor.word()) {
    :reader => :reader
    :someone_else if forms.any(form => form.person is :yo | :we) => :someone_else
    else => :unknown
  }
}

// These aren't conjugated, since the reader is hardly ever their subject.
fn is_like_gustar(word: Str) -> Bool {
  word is "gusta" | "gustan" | "gustó" | "gustaría" | "parece" | "parecen" | "pareció" | "sirve"
    | "sirven" | "sirvió" | "interesa" | "interesan" | "conviene" | "importa" | "falta" | "faltan"
}
