// Finds code, addresses and identifiers. Each public function that takes a `rest` gives the extent
// of the code that it starts with.
import unicode
import ./guess { Extent, Guess }
import ./letters {
  ends_with_letter, first_line, first_paragraph, is_capital, is_word_letter, starts_with_keycap,
  starts_with_letter, word_size,
}

// This and the next two are for a `rest` that starts a line.
pub fn tilde_fence(rest: Str) -> Extent? {
  fence = run_of(first_line(rest).trim_start(), tilde)
  if fence.size >= 3 { between_tildes(rest, fence) } else { none }
}

pub fn indented_block(before: Str, rest: Str) -> Extent? {
  line = first_line(rest)
  if line.is_blank() or not is_indented(line) or is_list_item(line) { return none }
  if not follows_blank_line(before) { return none }

  size = indented_size(rest)
  if rest[..size].lines().all(reads_as_sentence) { none } else { Extent { size } }
}

pub fn statement(rest: Str) -> Extent? {
  line = first_line(rest)
  if not is_statement(line.trim()) or reads_as_sentence(line) { return none }
  Extent { size: line.size, guess: Guess { grounds: :statement } }
}

pub fn in_backticks(rest: Str) -> Extent? {
  claim if result is some(found) { found.size > 0 }

  fence = run_of(rest, backtick)
  if fence.is_empty() { return none }
  fenced(if fence.size >= 3 { rest } else { first_paragraph(rest) }, fence)
}

pub fn identifier(rest: Str) -> Extent? {
  if not could_start_identifier(rest) { return none }
  chunk = unicode.split_prefix_where(rest, is_in_chunk).0.trim_end_chars(closing_punctuation)
  if not is_identifier(chunk) { return none }

  is_joined = chunk.bytes[..size_before_address(chunk)].find_in(joiners) is not none
  Extent {
    size: chunk.size,
    guess: if is_joined { Guess { grounds: :joined_words } } else { none },
  }
}

// Where a web or mail address starts in an identifier, as in "escribime:ana@coop.ar", or else its
// whole size.
pub fn size_before_address(chunk: Str) -> Int {
  (start, after_scheme) = chunk.cut_text("://")
  before_scheme = if after_scheme is none { start } else { start.trim_end_chars(in_scheme) }

  var size = 0
  for part in before_scheme.split_in(around_host) {
    if part.has('@') or is_host(part) { return size }
    size += part.size + 1
  }

  before_scheme.size
}

// Such a line may still be prose, as when a letter indents its paragraphs. If it's read as words,
// they have to be asked about.
pub fn is_laid_out_as_code(line: Str, follows_code: Bool) -> Bool {
  is_statement(line.trim()) or (is_indented(line) and (follows_code or not is_list_item(line)))
}

// Whether a word is touched by a symbol, as in "-ti" or "{vos}". That isn't enough to call it code,
// since people write "-si podés-" too. A line may also have been broken inside a longer word.
pub fn touches_symbol(before: Str, word: Str, after: Str) -> Bool {
  is_bulleted = (before == "-" or before.ends_with("\n-")) and word != unicode.lower(word)
  is_broken = before.ends_with("-\n") and ends_with_letter(before.trim_suffix("-\n"))
  var earlier = before, later = after
  is_broken
    or (earlier.next_back() is some(last) and is_symbol(last) and not is_bulleted)
    or (later.next_char() is some(next) and is_symbol(next) and not starts_with_keycap(after))
}

// The last is a soft hyphen, which can't be seen.
fn is_symbol(letter: Char) -> Bool {
  letter is '#' | '$' | '%' | '&' | '\'' | '+' | '-' | '/' | '<' | '=' | '>' | '@' | '[' | '\\'
    | ']' | '^' | '{' | '|' | '}' | '~' | '\u{ad}'
}

const code_signs = ascii_set("=\{}[]<>\\|")
const label_ends = ascii_set(".)")
const backtick = ascii_set("`")
const tilde = ascii_set("~")
const closing_punctuation = ascii_set(".,;:!?*_")
const sigils = ascii_set("@#$/\\<")
const in_scheme = ascii_set_where(letter => letter is 'a'..='z' | 'A'..='Z')
const around_host = ascii_set("/:")
pub const joiners = ascii_set("/-.:")

// As in "js", "c++" or "{r}".
const in_language_name = ascii_set_where(letter => {
  letter is 'a'..='z' | 'A'..='Z' | '0'..='9' | '+' | '#' | '-' | '.' | '_' | '{' | '}'
})

fn run_of(text: Str, mark: AsciiSet) -> Str { text[..text.size - text.trim_start_chars(mark).size] }

fn fenced(text: Str, fence: Str) -> Extent {
  var rest = text[fence.size..]
  is_block = first_line(rest).trim().bytes.all(byte => in_language_name.has(byte))
  while rest.cut_text(fence).1 is some(after) {
    before = text[..text.size - after.size].trim_suffix(fence)

    // A fence that's in quotes is a string in the code.
    is_string = ["\"", "'"].any(quote => before.ends_with(quote) and after.starts_with(quote))
    is_code = is_string or (is_block and is_mid_line(before, after))
    if fence.size < 3 or not is_code { return Extent { size: text.size - after.size } }
    rest = after
  }

  never_closed(text, fence)
}

// Code that's never closed takes all of the text.
fn never_closed(text: Str, fence: Str) -> Extent {
  sure_size = text.size - text.trim_start().size + fence.size
  Extent { size: text.size, guess: Guess { grounds: :unclosed_code, sure_size } }
}

// Whether a run of backticks has other text on both sides of it on its line.
fn is_mid_line(before: Str, after: Str) -> Bool {
  left = before.cut_last('\n').1 else before
  not left.trim_end_chars(backtick).is_blank()
    and not first_line(after).trim_start_chars(backtick).is_blank()
}

// Compilers underline with tildes, so they only close a fence at the start of a line.
fn between_tildes(text: Str, fence: Str) -> Extent {
  var size = first_line(text).size
  while size < text.size {
    line = first_line(text[size + 1..])
    size += 1 + line.size
    if line.trim_start().starts_with(fence) { return Extent { size } }
  }

  never_closed(text, fence)
}

fn is_statement(line: Str) -> Bool {
  ["$ ", "// "].any(start => line.starts_with(start))
    or ["\{", "}", ");"].any(end => line.ends_with(end))
    or (line.words().list() is [_, "=", ..] | [_, _, "=", ..])
}

// It starts as a sentence, an item of a list or a price does, and has none of the signs of code.
fn reads_as_sentence(line: Str) -> Bool {
  if line.is_blank() { return true }
  if line.bytes.find_in(code_signs) is not none { return false }

  (first, rest) = line.trim().cut(' ')
  if first == "$" { return rest?.bytes.first()?.is_digit() else false }

  label = first.trim_end_chars(label_ends)
  is_label = label != first and (label.size == 1 or label.to_int() is not none)
  if is_label or first is "-" | "*" | "•" { return true }

  opening = first.trim_prefix("¿").trim_prefix("¡")
  opening.first_chars(1).char_list().any(is_capital) and identifier(opening) is none
}

fn is_indented(line: Str) -> Bool { line.starts_with("    ") or line.starts_with("\t") }

fn is_list_item(line: Str) -> Bool {
  ["- ", "* "].any(bullet => line.trim_start().starts_with(bullet))
}

// The start of the message counts too.
fn follows_blank_line(before: Str) -> Bool {
  (earlier, previous) = before.trim_suffix("\n").cut_last('\n')
  (previous else earlier).is_blank()
}

fn indented_size(text: Str) -> Int {
  var size = first_line(text).size
  while size < text.size and is_indented(first_line(text[size + 1..])) {
    size += 1 + first_line(text[size + 1..]).size
  }

  size
}

fn could_start_identifier(text: Str) -> Bool {
  starts_with_letter(text)
    or text.starts_with("--")
    or (text.size > 1 and sigils.has(text[0]) and starts_with_letter(text[1..]))
}

fn is_in_chunk(letter: Char) -> Bool {
  not letter.is_space() and letter is not '"' | '`' | '«' | '“' | '\'' | '‘' | '\u{a0}'
}

// Such as an address, a path, a flag, a call, snake_case or camelCase.
fn is_identifier(chunk: Str) -> Bool {
  if chunk.size < 2 { return false }
  if chunk.starts_with("--") or sigils.has(chunk[0]) { return true }

  var rest = chunk, last = ' '
  while rest.next_char() is some(letter) {
    previous = replace(edit last, letter)
    if not is_word_letter(previous) { continue }
    if letter is '(' | '[' | '=' | '/' | '\\' | '@' | '_' { return true }
    if unicode.is_lower(previous) and is_capital(letter) { return true }
    if letter is '.' | '-' | ':'
        and (starts_with_letter(rest) or rest.first_chars(1) is "/" | ":") {
      return true
    }
  }

  false
}

// Only its ending tells "coop.ar" from "avisame.ya".
fn is_host(name: Str) -> Bool {
  labels = name.split_text(".")
  name == "localhost"
    or name.lower_ascii().starts_with("www.")
    or (labels.size == 4 and labels.all(label => label.to_int() is not none))
    or labels[1..].any(label => is_top_level_domain(label[..word_size(label)]))
}

fn is_top_level_domain(label: Str) -> Bool {
  label is "com" | "org" | "net" | "edu" | "gob" | "gov" | "coop" | "info" | "io" | "app" | "dev"
    | "ar" | "bo" | "br" | "cl" | "co" | "ec" | "es" | "mx" | "pe" | "py" | "uy" | "example"
}
