// Finds other people's words. Each function gives the size of the quotation that `rest` starts
// with.
import ./letters { ends_with_letter, first_line, first_paragraph, starts_with_letter }

// A line of the e-mail that's being answered.
pub fn quoted_line(rest: Str) -> Int? {
  line = first_line(rest)
  if line.trim_start().starts_with(">") { line.size } else { none }
}

pub fn quotation(before: Str, rest: Str) -> Int? {
  match rest.first_chars(1) {
    "«" => enclosed(rest, angle_mark)
    "“" => enclosed(rest, double_mark)
    // After a digit, it stands for inches.
    "\"" if not (before.bytes.last() is some(last) and last.is_digit()) =>
      enclosed(rest, double_mark)
    "'" | "‘" if not ends_with_letter(before) => single_quoted(first_paragraph(rest))
    else => none
  }
}

type Mark = opens | closes

// A quotation that's never closed runs to the end of its paragraph, since it's safer to leave too
// much alone than too little.
fn enclosed(text: Str, mark_at: fn(Str, Char, Str) -> Mark?) -> Int {
  var rest = text, depth = 1
  _ = rest.next_char()
  while rest.next_char() is some(letter) {
    end = text.size - rest.size
    mark = mark_at(text[..end - letter.utf8_size()], letter, rest) else continue
    depth += if mark == :opens { 1 } else { -1 }
    if depth == 0 { return end }
  }

  first_paragraph(text).size
}

// In Spanish, a » at the start of a line carries a quotation on to a new paragraph.
fn angle_mark(before: Str, letter: Char, _after: Str) -> Mark? {
  match letter {
    '«' => :opens
    '»' if not before.ends_with("\n") => :closes
    else => none
  }
}

fn double_mark(before: Str, letter: Char, after: Str) -> Mark? {
  follows_space = before.ends_with(" ") or before.ends_with("\n")
  starts_phrase = starts_with_letter(after) or after.first_chars(1) is "¿" | "¡"
  match letter {
    '“' => :opens
    '"' if follows_space and starts_phrase => :opens
    '"' | '”' => :closes
    else => none
  }
}

// A single mark that's never closed is an apostrophe, as in "los '90".
fn single_quoted(paragraph: Str) -> Int? {
  var rest = paragraph
  _ = rest.next_char()
  while rest.next_char() is some(letter) {
    if letter is '\'' | '’' and not starts_with_letter(rest) { return paragraph.size - rest.size }
  }

  none
}
