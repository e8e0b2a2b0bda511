// Cuts up what was only guessed to be code or a quotation again, as if it were prose.
import ./code { joiners }
import ./guess { Grounds, Guess }
import ./letters { ends_with_letter, is_capital }
import ./spans { Span, span_at }

// Other spans are kept as they are. Each that comes out of a guess carries its grounds.
pub fn as_prose(spans: [Span]) -> List<Span> {
  message = text_of(spans)
  var found = List<Span>()
  for span in spans {
    if span.guess is some(guess) {
      found.append(opened(message[..span.end()], span, guess.grounds))
    } else {
      found.push(span)
    }
  }

  found
}

pub fn text_of(spans: [Span]) -> Text { spans.map(span => span.text).join("") }

// The message ends where the guess does. One guess may hold others, and may hold quotations and
// code that aren't in doubt.
fn opened(message: Str, whole: Span, outer_grounds: Grounds) -> List<Span> {
  var found = List<Span>(), span = whole, grounds = outer_grounds
  loop {
    // A mark that a statement leaves open is the reason for all that follows it.
    if grounds == :statement and span.guess is some(inner) and inner.grounds != :joined_words {
      grounds = inner.grounds
    }

    var end = span.start
    for part in leading_parts(message, span) {
      found.push(Span { ..part, guess: Guess { grounds } })
      end = part.end()
    }

    if end == message.size { return found }
    span = span_at(message, end, message[span.start..end].has('\n'))
  }
}

// As much of a span as can be settled at once. Whatever is left of it has to be cut again.
fn leading_parts(message: Str, span: Span) -> List<Span> {
  guess = span.guess else return [span]
  match guess.grounds {
    :unclosed_quotation | :unclosed_code => [Span { ..span, text: span.text[..guess.sure_size] }]
    :statement => []
    :joined_words => pulled_apart(message, span)
  }
}

fn pulled_apart(message: Str, span: Span) -> List<Span> {
  text = message[..span.start + code.size_before_address(span.text)]
  var parts = List<Span>(), start = span.start
  while start < text.size {
    joint = next_joint(text, start)
    part = if joint == start { joint_at(text, start) } else { span_at(text[..joint], start, false) }
    start = part.end()
    parts.push(part)
  }

  if start < span.end() {
    parts.push(Span { start, text: message[start..span.end()], kind: :code })
  }

  parts
}

// A joiner that follows no word starts a path or a flag.
fn next_joint(text: Str, from: Int) -> Int {
  var at = from
  while at < text.size and not (joiners.has(text[at]) and ends_with_letter(text[..at])) { at += 1 }

  at
}

// A slash or a hyphen is read as a space, or as the end of a sentence if a capital follows.
fn joint_at(text: Str, start: Int) -> Span {
  end = text.bytes.skip(start, joiners)
  stand_in = if text[end..].first_chars(1).char_list().any(is_capital) { "." } else { " " }
  Span { start, text: text[start..end].replace("/", stand_in).replace("-", stand_in), kind: :gap }
}
