// Whether a word has to be asked about. Its spelling alone is enough to raise a doubt, and nothing
// around it can settle one.
import ../grammar/accents { unaccented }
import ../grammar/lexicon { Form, Lexicon }
import ../grammar/lookalikes {
  is_ordinary, lookalikes, ordinary_plurals, ordinary_words, rarely_reader,
}
import ./capitals { is_all_capitals }
import ./context { Context }
import ./hunches
import ./nouns { is_shaped_like_noun }
import ./pronouns { might_name_an_address }
import ./word_classes { is_determiner, is_quantity, is_usted }

pub type Doubt = third_person | speaker | noun | name | missing_accent | code

// The doubt about a word, and whether it's set aside, which only a doubt in its spelling allows.
// `is_presumed` says that it has a "te" which the client's gender settles.
pub fn doubt_about(
  lexicon: Lexicon,
  word: Str,
  typed: Str,
  context: Context,
  is_presumed: Bool,
) -> (Doubt?, Bool) {
  if doubt_in_spelling(lexicon, word) is some(doubt) {
    (doubt, hunches.sets_aside(lexicon, context))
  } else {
    (doubt_in_context(word, typed, context, is_presumed), false)
  }
}

// The doubt that a word has wherever it stands.
pub fn doubt_in_spelling(lexicon: Lexicon, word: Str) -> Doubt? {
  claim if needs_an_answer(lexicon, word) { result is not none }

  // The claim names these words itself, and the prover has to be shown that they're on the lists.
  prove ["para", "sobre", "una", "unas", "nada", "tarde", "tardes"].all(it => is_ordinary(it))

  forms = lexicon.forms_of(word)
  if lookalikes.has(word) or is_ordinary(word) { return :noun }
  if is_third_person_pronoun(word) or forms.any(is_third_person) { return :third_person }
  if forms.any(form => not form.is_familiar()) { return :speaker }
  if rarely_reader.has(word) or is_shaped_like_noun(lexicon, word) { return :noun }
  if has_third_person_ending(lexicon, word) { return :third_person }
  if lacks_accent(lexicon, word) { :missing_accent } else { none }
}

// The doubt that a word's neighbors or its capitals raise.
fn doubt_in_context(word: Str, typed: Str, context: Context, is_presumed: Bool) -> Doubt? {
  if context.might_be_code() { return :code }
  if might_be_name(word, typed, context, is_presumed) { return :name }
  if might_name_an_address(word, context) { return :noun }
  if is_determiner(context.previous().word()) or might_be_counted(word, context) {
    :noun
  } else {
    none
  }
}

fn might_be_name(word: Str, typed: Str, context: Context, is_presumed: Bool) -> Bool {
  if not (context.is_name() or context.may_be_surname()) { return false }

  // People write "Usted" with a capital out of respect, and "TE ESPERO" is only shouted.
  not is_usted(word.trim_prefix("con ")) and not (is_presumed and is_all_capitals(typed))
}

// What must never be converted without asking.
pub spec fn needs_an_answer(lexicon: Lexicon, word: Str) -> Bool {
  might_be_something_else(lexicon, word)
    or is_verb_only_with_accent(lexicon, word)
    or might_be_unchecked_noun(lexicon, word)
}

// The words that an added verb may share with a noun.
spec fn might_be_unchecked_noun(lexicon: Lexicon, word: Str) -> Bool {
  is_form = lexicon.forms_of(word).any(form => form.verb.is_added)
  is_command = lexicon.commands_in(word).any(command => command.form.verb.is_added)
  is_infinitive = lexicon.infinitive(word) is some(infinitive) and infinitive.verb.is_added
  ((is_form or is_command or is_infinitive) and (word.ends_with("as") or word.ends_with("es")))
    or (is_command and unaccented(word) == word)
    or word is "para" | "sobre" | "una" | "unas" | "nada" | "tarde" | "tardes"
    or ordinary_words.has(word)
    or ordinary_plurals.has(word)
}

spec fn is_verb_only_with_accent(lexicon: Lexicon, word: Str) -> Bool {
  is_verb(lexicon, word, true) and not is_verb(lexicon, word, false)
}

spec fn is_verb(lexicon: Lexicon, word: Str, is_hasty: Bool) -> Bool {
  lexicon.forms_of(word).any(form => form.lacks_accent == is_hasty)
    or lexicon.commands_in(word).any(command => command.form.lacks_accent == is_hasty)
    or lexicon.infinitive(word) is some(infinitive) and infinitive.lacks_accent == is_hasty
}

// A third person or a noun, as the brief has it.
spec fn might_be_something_else(lexicon: Lexicon, word: Str) -> Bool {
  lexicon.forms_of(word).any(form => form.person != :vos and form.person != :tu)
    or word is "le" | "lo" | "la" | "se" | "su" | "sus" | "suyo" | "suya" | "suyos" | "suyas"
    or lexicon.infinitive(word) is some(infinitive) and infinitive.pronouns.first != "te"
    or lexicon.commands_in(word).any(it => it.form.person == :third and it.pronouns.first == "se")
    or lookalikes.has(word)
    or rarely_reader.has(word)
}

fn is_third_person(form: Form) -> Bool { form.person is :third | :they }

fn is_third_person_pronoun(word: Str) -> Bool {
  word is "le" | "lo" | "la" | "se" | "su" | "sus" | "suyo" | "suya" | "suyos" | "suyas"
}

// "Avisarle" may be to anyone, and "véase" or "regístrese" to nobody in particular.
fn has_third_person_ending(lexicon: Lexicon, word: Str) -> Bool {
  (lexicon.infinitive(word) is some(infinitive) and infinitive.pronouns.first != "te")
    or lexicon.commands_in(word).any(it => it.pronouns.first == "se" and not it.form.is_familiar())
}

// A plural that no list has, or a unit such as "ud.", which also stands for "unidad".
fn might_be_counted(word: Str, context: Context) -> Bool {
  previous = context.previous()
  follows_number = previous.is_number() or is_quantity(previous.word())
  if word is "ud" | "ud." { return follows_number or previous.word() == "por" }
  follows_number and (word.ends_with("as") or word.ends_with("es"))
}

fn lacks_accent(lexicon: Lexicon, word: Str) -> Bool {
  forms = lexicon.forms_of(word)
  (not forms.is_empty() and forms.all(form => form.lacks_accent))
    or lexicon.commands_in(word).any(command => command.form.lacks_accent)
    or (lexicon.infinitive(word) is some(infinitive) and infinitive.lacks_accent)
}
