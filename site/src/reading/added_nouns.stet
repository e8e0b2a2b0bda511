// Nobody has checked an added verb for words that are also nouns, so these rules go by their shape.
import ../grammar/accents
import ../grammar/lexicon { Lexicon }
import ./unlisted { is_never_a_verb, only_seems_to_have_te }

// As "reservas", "generales" and "regalo" are.
pub fn is_shaped_like_noun(lexicon: Lexicon, word: Str) -> Bool {
  if word.ends_with("as") or word.ends_with("es") {
    lexicon.is_from_added_verb(word)
  } else {
    word == accents.unaccented(word) and lexicon.commands_in(word).any(it => it.form.verb.is_added)
  }
}

// No built-in verb has these words, and they're hardly ever from an added one.
pub fn is_ordinary(word: Str) -> Bool {
  word is "para" | "sobre" | "una" | "unas" | "nada" | "tarde" | "tardes"
    or is_never_a_verb(word)
    or only_seems_to_have_te(word)
}
