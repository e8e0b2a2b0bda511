// Small questions about characters, and where a word, a line or a paragraph ends.
import unicode

// Markdown's marks for emphasis.
pub const emphasis = ascii_set("*_")

// An accent may be typed as a character of its own, after its vowel.
pub fn is_word_letter(letter: Char) -> Bool {
  letter != '_' and unicode.is_word_char(letter) and not is_from_emoji(letter)
}

// Unicode counts these as accents or a letter: an emoji's two styles, a keycap's frame, and ℹ.
fn is_from_emoji(letter: Char) -> Bool {
  letter is '\u{fe0e}' | '\u{fe0f}' | '\u{20e3}' | '\u{2139}'
}

// Unicode counts the emoji Ⓜ as upper case too.
pub fn is_capital(letter: Char) -> Bool { unicode.is_upper(letter) and is_word_letter(letter) }

const keycap_keys = ascii_set("0123456789#*")

// Such an emoji starts with an ordinary digit, # or *.
pub fn starts_with_keycap(text: Str) -> Bool {
  not text.is_empty()
    and keycap_keys.has(text[0])
    and text[1..].trim_prefix("\u{fe0f}").starts_with("\u{20e3}")
}

// The size of the character that the text starts with, or of the whole emoji if it starts one.
pub fn mark_size(text: Str) -> Int {
  size = text.first_chars(1).size
  if size > 1 or starts_with_keycap(text) {
    max(size, unicode.first_graphemes(text, 1).size)
  } else {
    size
  }
}

// The size of the word that the text starts with, or 0.
pub fn word_size(text: Str) -> Int {
  size = unicode.split_prefix_where(text, is_word_letter).0.size
  runs_into_keycap = size > 0 and text[size - 1].is_digit() and starts_with_keycap(text[size - 1..])
  if runs_into_keycap { size - 1 } else { size }
}

pub fn starts_with_letter(text: Str) -> Bool {
  text.first_chars(1).char_list().any(is_word_letter) and not starts_with_keycap(text)
}

pub fn ends_with_letter(text: Str) -> Bool {
  var rest = text
  rest.next_back() is some(letter) and is_word_letter(letter)
}

pub fn first_line(text: Str) -> Str { text.cut('\n').0 }

// The text up to its first blank line.
pub fn first_paragraph(text: Str) -> Str {
  var size = first_line(text).size
  while size < text.size {
    line = first_line(text[size + 1..])
    if line.is_blank() { break }
    size += 1 + line.size
  }

  text[..size]
}
