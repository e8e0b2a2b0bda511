// Small questions about characters, and the capitals that a converted word has to keep.
import unicode

// Markdown's marks for emphasis.
pub const emphasis = ascii_set("*_")

// An accent may be typed as a character of its own, after its vowel.
pub fn is_word_letter(letter: Char) -> Bool { letter != '_' and unicode.is_word_char(letter) }

// The size of the word that the text starts with, or 0.
pub fn word_size(text: Str) -> Int { unicode.split_prefix_where(text, is_word_letter).0.size }

pub fn starts_with_letter(text: Str) -> Bool { word_size(text.first_chars(1)) > 0 }

pub fn ends_with_letter(text: Str) -> Bool {
  var rest = text
  rest.next_back() is some(letter) and is_word_letter(letter)
}

pub fn first_line(text: Str) -> Str { text.cut('\n').0 }

// The text up to its first blank line.
pub fn first_paragraph(text: Str) -> Str {
  var size = first_line(text).size
  while size < text.size {
    line = first_line(text[size + 1..])
    if line.is_blank() { break }
    size += 1 + line.size
  }

  text[..size]
}
