// Cuts a message into words, the gaps between them, quotations and code.
import unicode
import ./code
import ./letters { emphasis, first_line, word_size }
import ./quotations

pub type Kind = word | gap | quotation | code

// `start` counts bytes from the start of the message.
pub data Span { start: Int, text: Text, kind: Kind }

pub fn scan(message: Str) -> List<Span> {
  claim terminates

  // Nothing is lost, added or moved.
  claim result.flat_map(span => span.text.bytes) == message.bytes

  // Answers are filed by where a word starts, so no two spans may start at the same place.
  claim every span in result { appears_at(message.bytes, span.text.bytes, span.start) }
  claim every later in 0..result.size {
    every earlier in 0..later { result[earlier].start < result[later].start }
  }

  claim every span in result {
    span.kind != :word or not is_on_quoted_line(message.bytes, span.start)
  }

  var spans = List<Span>(), start = 0, is_new_line = true
  while start < message.size {
    // The spans so far are the message up to here.
    invariant spans.flat_map(span => span.text.bytes) == message.bytes[..start]
    invariant every span in spans { span.start < start }
    invariant is_new_line or not is_on_quoted_line(message.bytes, start)

    (kind, end) = next_span(message, start, is_new_line)
    text = message[start..end]
    spans.push(Span { start, text, kind })
    is_new_line = text.has('\n')
    start = end
  }

  spans
}

// Whether the byte is on a line that starts with a ">".
pub spec fn is_on_quoted_line(message: [u8], at: Int) -> Bool {
  any line_start in 0..=at {
    message.get(line_start) == '>'
      and (line_start == 0 or message.get(line_start - 1) == '\n')
      and every between in line_start..=at { between < message.size and message[between] != '\n' }
  }
}

spec fn reaches_end_of_line(message: [u8], start: Int, end: Int) -> Bool {
  any at in start..=end { at == message.size or message.get(at) == '\n' }
}

// This and the functions below give where something ends. A line is looked at as soon as it's
// reached, even if that's partway along it, after a quotation that began above.
fn next_span(message: Str, start: Int, is_new_line: Bool) -> (Kind, Int) {
  require 0 <= start < message.size
  claim result.1 > start
  claim if is_new_line and is_on_quoted_line(message.bytes, start) {
    result.0 != :word and reaches_end_of_line(message.bytes, start, result.1)
  }

  if is_new_line and rest_of_line(message, start) is some(found) { return found }

  (before, rest) = (message[..start], message[start..])
  if quotations.quotation(before, rest) is some(size) { return quoted(message, start, size) }
  if quotations.single_quoted(before, rest) is some(size) { return quoted(message, start, size) }
  if code.in_backticks(rest) is some(size) { return (:code, start + size) }
  if code.identifier(rest) is some(size) { return (:code, start + size) }
  if word_size(rest) > 0 { return (:word, phrase_end(message, start)) }
  (:gap, start + rest.first_chars(1).size)
}

// What's left of a line that's quoted or is code, with any others in its block.
fn rest_of_line(message: Str, start: Int) -> (Kind, Int)? {
  claim if result is some((kind, end)) { kind != :word and end > start }
  claim if is_on_quoted_line(message.bytes, start) {
    result is some((_, end)) and reaches_end_of_line(message.bytes, start, end)
  }

  line_start = (message.bytes[..start].find_last('\n') else -1) + 1
  (before, lines) = (message[..line_start], message[line_start..])

  // These two say which line a quoted byte is on, and where that line ends.
  prove if is_on_quoted_line(message.bytes, start) {
    lines.starts_with(">") and start < line_start + first_line(lines).size
  }

  spec line_end = line_start + first_line(lines).size
  prove line_end == message.size or message.bytes.get(line_end) == '\n'

  if start == line_start and code.tilde_fence(lines) is some(size) { return (:code, start + size) }

  (kind, size) = try unfenced_lines(before, lines)
  end = line_start + size
  if end > start { (kind, close_marks(message, start, end)) } else { none }
}

fn unfenced_lines(before: Str, lines: Str) -> (Kind, Int)? {
  claim if result is some((kind, size)) { kind != :word and size >= first_line(lines).size }
  claim if lines.starts_with(">") { result is not none }

  if code.indented_block(before, lines) is some(size) { return (:code, size) }
  if quotations.quoted_line(lines) is some(size) { return (:quotation, size) }
  (:code, try code.statement(lines))
}

// The quotation's own marks are left out when looking for others that it leaves open.
fn quoted(message: Str, start: Int, size: Int) -> (Kind, Int) {
  var inside = message[start..start + size]
  _ = inside.next_char()
  from = start + size - inside.size
  _ = inside.next_back()
  (:quotation, max(start + size, close_marks(message, from, from + inside.size)))
}

// Goes past `end` if a quotation or backticks open before it and close later. Otherwise the rest of
// them would be taken for the writer's own words.
fn close_marks(message: Str, from: Int, end: Int) -> Int {
  require end <= message.size
  claim result >= end

  var at = from
  while at < end {
    decreases end - at

    at += step_size(message[..at], message[at..])
  }

  at
}

// The size of a quotation or of backticks, or else of one letter.
fn step_size(before: Str, rest: Str) -> Int {
  claim rest.is_empty() or result > 0

  quotations.quotation(before, rest) else code.in_backticks(rest) else rest.first_chars(1).size
}

// "Con vos" counts as one word, since it becomes "contigo". So does "Ud." with its period.
fn phrase_end(message: Str, start: Int) -> Int {
  decreases message.size - start
  claim result >= start + word_size(message[start..])

  end = start + word_size(message[start..])
  word = message[start..end].lower_ascii()
  has_period = message[end..].starts_with(".") and not message[end..].starts_with("...")
  if word is "ud" | "vd" and has_period { return end + 1 }
  if word != "con" { return end }

  after = message[end..].trim_start_chars(emphasis)
  (spaces, marked) = unicode.split_prefix_where(after, letter => letter.is_space())
  following = marked.trim_start_chars(emphasis)
  next = message.size - following.size
  line_breaks = spaces.count("\n")
  is_one_phrase = following[..word_size(following)].lower_ascii() is "vos" | "usted" | "ud" | "vd"
    and not spaces.is_empty()
    and code.identifier(following) is none
    and (line_breaks == 0 or (line_breaks == 1 and rest_of_line(message, next) is none))
  if is_one_phrase { phrase_end(message, next) } else { end }
}
