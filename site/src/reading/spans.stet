// Cuts a message into words, the gaps between them, quotations and code.
import unicode
import ./code
import ./guess { Extent, Guess }
import ./letters { emphasis, first_line, mark_size, word_size }
import ./quotations

pub type Kind = word | gap | quotation | code

// `start` counts bytes from the start of the message.
pub data Span { start: Int, text: Text, kind: Kind, guess: Guess? = none }

pub fn Span.end(self) -> Int { @start + @text.size }

pub fn scan(message: Str) -> List<Span> {
  claim terminates

  // Nothing is lost, added or moved.
  claim result.flat_map(span => span.text.bytes) == message.bytes

  // Answers are filed by where a word starts, so no two spans may start at the same place.
  claim every span in result { appears_at(message.bytes, span.text.bytes, span.start) }
  claim every later in 0..result.size {
    every earlier in 0..later { result[earlier].start < result[later].start }
  }

  claim every span in result {
    span.kind != :word or not is_on_quoted_line(message.bytes, span.start)
  }

  var spans = List<Span>(), start = 0, is_new_line = true
  while start < message.size {
    // The spans so far are the message up to here.
    invariant spans.flat_map(span => span.text.bytes) == message.bytes[..start]
    invariant every span in spans { span.start < start }
    invariant is_new_line or not is_on_quoted_line(message.bytes, start)

    span = span_at(message, start, is_new_line)
    is_new_line = span.text.has('\n')
    start = span.end()
    spans.push(span)
  }

  spans
}

pub fn span_at(message: Str, start: Int, is_new_line: Bool) -> Span {
  (kind, found) = next_span(message, start, is_new_line)
  Span { start, text: message[start..start + found.size], kind, guess: found.guess }
}

// Whether the byte is on a line that starts with a ">".
pub spec fn is_on_quoted_line(message: [u8], at: Int) -> Bool {
  any line_start in 0..=at {
    message.get(line_start) == '>'
      and (line_start == 0 or message.get(line_start - 1) == '\n')
      and every between in line_start..=at { between < message.size and message[between] != '\n' }
  }
}

spec fn reaches_end_of_line(message: [u8], start: Int, end: Int) -> Bool {
  any at in start..=end { at == message.size or message.get(at) == '\n' }
}

// A line is looked at as soon as it's reached, even if that's partway along it, after a quotation
// that began above.
fn next_span(message: Str, start: Int, is_new_line: Bool) -> (Kind, Extent) {
  require 0 <= start < message.size
  claim result.1.size > 0
  claim if is_new_line and is_on_quoted_line(message.bytes, start) {
    result.0 != :word and reaches_end_of_line(message.bytes, start, start + result.1.size)
  }

  if is_new_line and rest_of_line(message, start) is some(found) { return found }

  (before, rest) = (message[..start], message[start..])
  if quotations.quotation(before, rest) is some(found) { return quoted(message, start, found) }
  if quotations.single_quoted(before, rest) is some(found) { return quoted(message, start, found) }
  if code.in_backticks(rest) is some(found) { return (:code, found) }
  if code.identifier(rest) is some(found) { return (:code, found) }
  if word_size(rest) > 0 {
    return (:word, Extent { size: phrase_end(message, start) - start })
  }

  (:gap, Extent { size: mark_size(rest) })
}

// What's left of a line that's quoted or is code, with any others in its block.
fn rest_of_line(message: Str, start: Int) -> (Kind, Extent)? {
  claim if result is some((kind, found)) { kind != :word and found.size > 0 }
  claim if is_on_quoted_line(message.bytes, start) {
    result is some((_, found)) and reaches_end_of_line(message.bytes, start, start + found.size)
  }

  line_start = (message.bytes[..start].find_last('\n') else -1) + 1
  (before, lines) = (message[..line_start], message[line_start..])

  // These two say which line a quoted byte is on, and where that line ends.
  prove if is_on_quoted_line(message.bytes, start) {
    lines.starts_with(">") and start < line_start + first_line(lines).size
  }

  spec line_end = line_start + first_line(lines).size
  prove line_end == message.size or message.bytes.get(line_end) == '\n'

  if start == line_start and code.tilde_fence(lines) is some(found) { return (:code, found) }

  (kind, whole) = try unfenced_lines(before, lines)
  end = line_start + whole.size
  if end <= start { return none }
  (kind, close_marks(message, start, Extent { ..whole, size: end - start }, start, end))
}

fn unfenced_lines(before: Str, lines: Str) -> (Kind, Extent)? {
  claim if result is some((kind, found)) { kind != :word and found.size >= first_line(lines).size }
  claim if lines.starts_with(">") { result is not none }

  if code.indented_block(before, lines) is some(found) { return (:code, found) }
  if quotations.quoted_line(lines) is some(found) { return (:quotation, found) }
  (:code, try code.statement(lines))
}

// The quotation's own marks are left out when looking for others that it leaves open.
fn quoted(message: Str, start: Int, found: Extent) -> (Kind, Extent) {
  var inside = message[start..start + found.size]
  _ = inside.next_char()
  from = start + found.size - inside.size
  _ = inside.next_back()
  (:quotation, close_marks(message, start, found, from, from + inside.size))
}

// Lengthens what was found at `start`, if a quotation or backticks open between `from` and `end`
// and go on past it. Otherwise the rest of them would be taken for the writer's own words.
fn close_marks(message: Str, start: Int, found: Extent, from: Int, end: Int) -> Extent {
  require end <= message.size
  claim result.size >= found.size

  var at = from, guess = found.guess
  while at < end {
    decreases end - at

    step = next_step(message[..at], message[at..])
    at += step.size
    if guess is none and step.guess is some(unclosed) and at > start + found.size {
      guess = Guess { ..unclosed, sure_size: found.size }
    }
  }

  Extent { size: max(found.size, at - start), guess }
}

// A quotation or backticks, or else one letter.
fn next_step(before: Str, rest: Str) -> Extent {
  claim rest.is_empty() or result.size > 0

  quotations.quotation(before, rest)
    else code.in_backticks(rest)
    else Extent { size: rest.first_chars(1).size }
}

// "Con vos" counts as one word, since it becomes "contigo". So does "Ud." with its period.
fn phrase_end(message: Str, start: Int) -> Int {
  decreases message.size - start
  claim result >= start + word_size(message[start..])

  end = start + word_size(message[start..])
  word = message[start..end].lower_ascii()
  has_period = message[end..].starts_with(".") and not message[end..].starts_with("...")
  if word is "ud" | "vd" and has_period { return end + 1 }
  if word != "con" { return end }

  after = message[end..].trim_start_chars(emphasis)
  (spaces, marked) = unicode.split_prefix_where(after, letter => letter.is_space())
  following = marked.trim_start_chars(emphasis)
  next = message.size - following.size
  line_breaks = spaces.count("\n")
  is_one_phrase = following[..word_size(following)].lower_ascii() is "vos" | "usted" | "ud" | "vd"
    and not spaces.is_empty()
    and code.identifier(following) is none
    and (line_breaks == 0 or (line_breaks == 1 and rest_of_line(message, next) is none))
  if is_one_phrase { phrase_end(message, next) } else { end }
}
