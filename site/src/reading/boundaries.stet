// What the marks and line breaks before a word say about it. A period or a line break is often
// unclear, and the safer guess depends on what it's for, so each purpose has its own question.
//
// - `breaks_clause` is for a word's neighbors, which are never across a mark or a new line.
// - `ends_sentence` is for searches that go past such marks. It says yes only if it's fairly sure.
// - `expects_capital` is for telling names from other words. It says yes after nearly any mark.
// - `calls_for_period` is for "Ud.", whose period may also be the sentence's.
//
// An answer lasts as long as its *passage* does, which draft.stet finds from the text alone.
import unicode
import ./context { lookup_key }
import ./letters { word_size }
import ./spans { Span }
import ./word_classes { is_title }

// How a span begins. A number, a quotation and code have no case.
type Onset = mark | lower_case | capital | caseless

// The place just before a span that isn't spacing.
pub type Boundary {
  // All that comes earlier, but for the spacing at its end.
  earlier: [Span],
  // How many that spacing has.
  line_breaks: Int,
  next: Str,
  onset: Onset,
}

pub fn Boundary.new(spans: [Span], at: Int) -> Boundary {
  earlier = without_last_spacing(spans[..at])
  Boundary {
    earlier,
    line_breaks: spans[earlier.size..at].count(span => span.text == "\n"),
    next: spans[at].text,
    onset: onset(spans[at]),
  }
}

// Markdown's marks for emphasis don't come between two words.
pub fn is_spacing(span: Span) -> Bool {
  span.kind == :gap and (span.text is " " | "*" | "_" or unicode.trim(span.text).is_empty())
}

fn without_last_spacing(spans: [Span]) -> [Span] {
  spans[..(spans.find_last_where(span => not is_spacing(span)) else -1) + 1]
}

fn onset(span: Span) -> Onset {
  match span.kind {
    :gap => :mark
    :quotation | :code => :caseless
    :word if span.text.first_chars(1).char_list().any(unicode.is_upper) => :capital
    :word => if span.text.bytes.all(byte => byte.is_digit()) { :caseless } else { :lower_case }
  }
}

// Whether the line breaks here part two words as a mark would. A line that was only wrapped goes on
// in lower case.
pub fn Boundary.breaks_clause(self) -> Bool {
  @line_breaks > 1 or (@line_breaks == 1 and @onset != :lower_case)
}

// A sentence too goes on in lower case, as after "etc." or an ellipsis, or with a surname.
pub fn Boundary.ends_sentence(self) -> Bool {
  if @line_breaks > 1 { return true }
  if @onset is :mark | :lower_case or @may_precede_surname() { return false }
  @line_breaks == 1 or has_stop_after_last_word(@earlier)
}

fn has_stop_after_last_word(spans: [Span]) -> Bool {
  for span in reverse spans {
    if span.kind != :gap { return span.kind == :word and span.text.ends_with(".") }
    if span.text is "." | "!" | "?" | "\n" { return true }
  }

  false
}

pub fn Boundary.expects_capital(self) -> Bool {
  last = @earlier.last() else return true
  @line_breaks > 0 or match last.kind {
    :word => last.text.ends_with(".")
    :gap => last.text is not "," | ";"
    :quotation | :code => true
  }
}

// Whether an abbreviation's period just before this has to stay when the abbreviation goes.
pub fn Boundary.calls_for_period(self) -> Bool {
  @onset == :capital or (@onset == :mark and @next is "¿" | "¡") or @breaks_clause()
}

// A capital follows the period of "Sra." or another title, with no blank line between.
pub fn Boundary.may_precede_surname(self) -> Bool {
  if @onset != :capital or @line_breaks > 1 { return false }
  if not (@earlier.last() is some(last) and last.text == ".") { return false }

  // "Sr./Sra." is taken for code, so this goes by the first word.
  title = without_last_spacing(@earlier[..@earlier.size - 1]).last() else return false
  is_title(lookup_key(title.text[..word_size(title.text)]))
}
