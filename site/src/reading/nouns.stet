// Whether a verb's word may also be a noun. A built-in verb's words go by the lists in
// lookalikes.stet. Nobody has checked an added verb's, so those go by their shape.
import ../grammar/accents { unaccented }
import ../grammar/conjugation { Verb }
import ../grammar/lexicon { Lexicon }
import ../grammar/lookalikes { false_singulars, lookalikes, nouns_after_tu }

// An added verb's word, as "reservas", "generales" and "regalo" are.
pub fn is_shaped_like_noun(lexicon: Lexicon, word: Str) -> Bool {
  if word.ends_with("as") or word.ends_with("es") {
    lexicon.is_from_added_verb(word)
  } else {
    word == unaccented(word) and lexicon.commands_in(word).any(it => it.form.verb.is_added)
  }
}

// Adding vengar doesn't make a likely noun of "vengas", which was checked as a form of venir.
pub fn is_lookalike(lexicon: Lexicon, word: Str) -> Bool {
  if lookalikes.has(word) { return true }
  is_shaped_like_noun(lexicon, word)
    and lexicon.forms_of(word).all(form => form.verb.is_added or form.lacks_accent)
}

// This is for hunches, which only set a word aside.
pub fn is_lookalike_or_its_singular(lexicon: Lexicon, word: Str) -> Bool {
  is_lookalike(lexicon, word) or is_lookalike(lexicon, "{word}s")
}

// As "dime" and "avisa" are, unlike "cuenta". This decides whether a "tu" before the word converts
// unasked, so it differs from the last in two ways. It counts only a noun that "tu" could own. And
// it judges each verb's reading apart, so that adding another never takes a question away.
pub fn is_command_and_no_noun(lexicon: Lexicon, word: Str) -> Bool {
  if nouns_after_tu.has(word) { return false }

  is_bare_command = lexicon.forms_of(word).any(form => {
    form.tense == :command and not may_be_noun_when_bare(word, form.verb)
  })

  // An added verb's "regalo" may be a noun, but "tu" can't own a plural.
  is_shaped_like_singular = word == unaccented(word) and not word.ends_with("s")
  is_bare_command
    or lexicon.commands_in(word).any(it => not (it.form.verb.is_added and is_shaped_like_singular))
}

fn may_be_noun_when_bare(command: Str, verb: Verb) -> Bool {
  if verb.is_added { return command.ends_with("a") or command.ends_with("e") }
  lookalikes.has(command) or (lookalikes.has("{command}s") and not false_singulars.has(command))
}
