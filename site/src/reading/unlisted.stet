// Spots verbs that aren't on the list by their endings, so that the writer can check them by hand.
import ../grammar/accents
import ../grammar/lexicon { Lexicon, direct_pronouns }
import ../grammar/lookalikes { nouns_in_lo_or_la, ordinary_plurals, ordinary_words }
import ./context { Context, lookup_key }

pub fn looks_familiar(lexicon: Lexicon, context: Context) -> Bool {
  word = context.word()
  if context.is_name() or word.char_count() < 4 or ordinary_words.has(word) { return false }
  if not lexicon.forms_of(word).is_empty() { return false }

  is_future = ["ará", "erá", "irá", "drá"].any(ending => word.ends_with(ending))
  follows_subject = context.previous().word() is "vos" | "tú" | "te"
    and word.ends_with("s")
    and not word.ends_with("os")
  follows_subject
    or ["ás", "és", "ís", "aste", "iste"].any(ending => word.ends_with(ending))
    or (word.ends_with("á") and not is_future)
    or (ends_in_te(word) and not ordinary_plurals.has(word) and not context.loosely_follows_title())
}

// Each ending has what replaces it in the infinitive, and the first that fits is used.
const infinitive_endings: List<(Text, Text)> = [
  ("parás", "parar"), ("arás", "ar"), ("ndrás", "ner"), ("ás", "ar"), ("á", "ar"), ("és", "er"),
  ("ís", "ir"), ("aste", "ar"), ("ujiste", "ucir"), ("uviste", "ener"), ("usiste", "oner"),
  ("iste", "ir"), ("abas", "ar"), ("arías", "ar"), ("erías", "er"), ("irías", "ir"), ("ías", "er"),
  ("as", "ar"), ("es", "er"), ("uyendo", "uir"), ("yendo", "er"), ("iendo", "er"), ("ando", "ar"),
]

// Only a guess, for the writer to correct, since "-iste" doesn't tell -er from -ir.
pub fn guess_infinitive(typed: Str) -> Text {
  word = lookup_key(typed)
  bare = if ends_in_te(word) {
    accents.unaccented(word.cut_last_text("te").0)
  } else {
    before_lo_or_la(word) else word
  }

  for (ending, replacement) in infinitive_endings {
    if bare.strip_suffix(ending) is some(stem) { return stem + replacement }
  }

  bare
}

// As an infinitive or a gerund does, in "felicitarte" or "deployándotelo". The accent may be
// missing.
fn ends_in_te(word: Str) -> Bool {
  (host, some(second)) = word.cut_last_text("te") else return false
  (second.is_empty() or direct_pronouns.has(second))
    and ends_like_infinitive_or_gerund(accents.unaccented(host))
}

// The infinitive or gerund that a word such as "lograrlo" seems to be, without its accents.
pub fn before_lo_or_la(word: Str) -> Text? {
  if nouns_in_lo_or_la.has(word) { return none }
  host = accents.unaccented(word.strip_suffix("lo") else try word.strip_suffix("la"))
  if ends_like_infinitive_or_gerund(host) { host } else { none }
}

fn ends_like_infinitive_or_gerund(bare: Str) -> Bool {
  ["ar", "er", "ir", "ando", "endo"].any(ending => bare.ends_with(ending))
}
