// Cuts a message into words, the gaps between them, quotations and code.
import ./code
import ./letters { is_word_letter, word_size }
import ./quotations

pub type Kind = word | gap | quotation | code

// `start` counts bytes from the start of the message.
pub data Span { start: Int, text: Text, kind: Kind }

pub fn scan(message: Str) -> List<Span> {
  // Nothing is lost, added or moved.
  claim result.flat_map(span => span.text.bytes) == message.bytes

  var spans = List<Span>(), start = 0
  while start < message.size {
    invariant 0 <= start <= message.size
    invariant spans.flat_map(span => span.text.bytes) == message.bytes[..start]

    (kind, size) = next_span(message[..start], message[start..])
    spans.push(Span { start, text: message[start..start + size], kind })
    start += size
  }

  spans
}

fn next_span(before: Str, rest: Str) -> (Kind, Int) {
  if before.is_empty() or before.ends_with("\n") {
    if code.block(before, rest) is some(size) { return (:code, size) }
    if quotations.quoted_line(rest) is some(size) { return (:quotation, size) }
    if code.statement(rest) is some(size) { return (:code, size) }
  }

  if quotations.quotation(before, rest) is some(size) { return (:quotation, size) }
  if quotations.single_quoted(before, rest) is some(size) { return (:quotation, size) }
  if code.inline(rest) is some(size) { return (:code, size) }
  if word_size(rest) > 0 { (:word, phrase_size(rest)) } else { (:gap, rest.first_chars(1).size) }
}

// "Con vos" counts as one word, since it becomes "contigo". So does "Ud." with its period.
fn phrase_size(rest: Str) -> Int {
  size = word_size(rest)
  word = rest[..size].lower_ascii()
  if word is "ud" | "vd" and rest[size..].starts_with(".") { return size + 1 }
  if word != "con" { return size }

  following = rest[size..].trim_start()
  is_one_phrase = following[..word_size(following)].lower_ascii() is "vos" | "usted" | "ud" | "vd"
    and code.inline(following) is none
  if is_one_phrase { rest.size - following.size + phrase_size(following) } else { size }
}
