// Finds other people's words. Each public function gives the extent of the quotation that `rest`
// starts with.
import ./guess { Extent, Guess }
import ./letters { ends_with_letter, first_line, first_paragraph, starts_with_letter }

// A line of the e-mail that's being answered.
pub fn quoted_line(rest: Str) -> Extent? {
  line = first_line(rest)
  if line.trim_start().starts_with(">") { Extent { size: line.size } } else { none }
}

pub fn quotation(before: Str, rest: Str) -> Extent? {
  claim if result is some(found) { found.size > 0 }

  closed = match rest.first_chars(1) {
    "«" => enclosed(rest, angle_mark)
    "„" => enclosed(rest, undirected_mark)
    // These have other uses, so they count only if they're closed.
    "‹" => try enclosed(first_paragraph(rest), single_angle_mark)
    "<" if rest.starts_with("<<") => try in_typed_angles(first_paragraph(rest))
    "”" if not (ends_with_letter(before) or could_end(rest.trim_prefix("”"))) => {
      try enclosed(first_paragraph(rest), undirected_mark)
    }
    // People do close these with a straight mark, so that's tried next.
    "“" => if enclosed(rest, curly_mark) is some(size) { size } else { enclosed(rest, double_mark) }
    // After a digit, it stands for inches.
    "\"" if not (before.bytes.last() is some(last) and last.is_digit()) =>
      enclosed(rest, double_mark)
    else => return none
  }

  if closed is some(size) { return Extent { size } }

  // A quotation that's never closed runs to the end of its paragraph, since it's safer to leave too
  // much alone than too little.
  guess = Guess { grounds: :unclosed_quotation, sure_size: rest.first_chars(1).size }
  Extent { size: first_paragraph(rest).size, guess }
}

// A single mark that's never closed is an apostrophe, as in "los '90".
pub fn single_quoted(before: Str, rest: Str) -> Extent? {
  if rest.first_chars(1) is not "'" | "‘" or ends_with_letter(before) { return none }

  paragraph = first_paragraph(rest)
  if enclosed(paragraph, single_mark) is some(size) { return Extent { size } }

  // What seemed to open another quotation inside this one may have been an apostrophe.
  size = try enclosed(paragraph, (start, letter, after) => {
    if single_mark(start, letter, after) is some(:closes) { :closes } else { none }
  })

  Extent { size }
}

// Each of these marks is two characters.
fn in_typed_angles(text: Str) -> Int? {
  var end = 2, depth = 1
  while depth > 0 {
    if end + 2 > text.size { return none }
    match (text[end], text[end + 1]) {
      ('<', '<') => {
        depth += 1
        end += 2
      }
      ('>', '>') => {
        depth -= 1
        end += 2
      }
      else => end += 1
    }
  }

  end
}

type Mark = opens | closes

// The size up to the mark that matches the first one.
fn enclosed(text: Str, mark_at: fn(Str, Char, Str) -> Mark?) -> Int? {
  var rest = text, depth = 1
  _ = rest.next_char()
  while rest.next_char() is some(letter) {
    end = text.size - rest.size
    mark = mark_at(text[..end - letter.utf8_size()], letter, rest) else continue
    depth += if mark == :opens { 1 } else { -1 }
    if depth == 0 { return end }
  }

  none
}

// In Spanish, a » at the start of a line carries a quotation on to a new paragraph.
fn angle_mark(before: Str, letter: Char, _after: Str) -> Mark? {
  match letter {
    '«' => :opens
    '»' if not before.ends_with("\n") => :closes
    else => none
  }
}

fn single_angle_mark(_before: Str, letter: Char, _after: Str) -> Mark? {
  match letter {
    '‹' => :opens
    '›' => :closes
    else => none
  }
}

fn curly_mark(before: Str, letter: Char, after: Str) -> Mark? {
  match letter {
    // That's how „this“ ends.
    '“' if ends_with_letter(before) and not starts_with_letter(after) => :closes
    '“' | '„' => :opens
    '”' => :closes
    else => none
  }
}

fn double_mark(before: Str, letter: Char, after: Str) -> Mark? {
  if letter != '"' { return curly_mark(before, letter, after) }
  if is_opening(before, after) { :opens } else { :closes }
}

fn undirected_mark(before: Str, letter: Char, after: Str) -> Mark? {
  double_mark(before, if letter is '“' | '”' { '"' } else { letter }, after)
}

fn single_mark(before: Str, letter: Char, after: Str) -> Mark? {
  match letter {
    '‘' => :opens
    '\'' if is_opening(before, after) => :opens
    '\'' | '’' if not starts_with_letter(after) => :closes
    else => none
  }
}

// A straight mark looks the same at both ends, so its neighbors have to say which it is.
fn is_opening(before: Str, after: Str) -> Bool {
  if ends_with_letter(before) { return false }
  if starts_with_letter(after) or after.first_chars(1) is "¿" | "¡" { return true }

  follows_space = before.ends_with(" ") or before.ends_with("\n")
  follows_space and not could_end(after)
}

fn could_end(after: Str) -> Bool {
  after.first_chars(1) is "" | " " | "\n" | "." | "," | ";" | ":" | "!" | "?" | ")"
    and not after.starts_with("...")
}
