// What stands around a word: its neighbors, and its place in the sentence.
import unicode
import ./boundaries { Boundary, is_spacing }
import ./code
import ./letters { first_line, word_size }
import ./spans { Span }
import ./word_classes { is_title }

// A word, a quotation, some code, or a mark or line break that ends a clause. Spaces are left out.
pub data Token {
  start: Int,
  // This is empty for a mark or a line break.
  word: Text,
  // What code starts with, since "llamo/escribo" is taken for code.
  first_word: Text? = none,
  // These four are about the boundary before it, and boundaries.stet says what each is for.
  starts_sentence: Bool = false,
  expects_capital: Bool = false,
  calls_for_period: Bool = false,
  may_be_surname: Bool = false,
  // It has a capital that isn't expected, or it's a quotation or code.
  is_name: Bool = false,
  is_number: Bool = false,
  might_be_code: Bool = false,
}

// The spelling that a word is looked up by.
pub fn lookup_key(text: Str) -> Text { unicode.nfc(unicode.lower(unicode.words(text).join(" "))) }

pub fn tokens(message: Str, spans: [Span]) -> List<Token> {
  var found = List<Token>()
  var is_laid_out_as_code = code.is_laid_out_as_code(first_line(message), false)
  for index, span in spans {
    if span.text.bytes.find_last('\n') is some(at) {
      line = first_line(message[span.start + at + 1..])
      is_laid_out_as_code = code.is_laid_out_as_code(line, is_laid_out_as_code)
    }

    if is_spacing(span) { continue }
    boundary = Boundary(spans, index)
    if boundary.breaks_clause() {
      found.push(Token { start: span.start - 1, word: "", calls_for_period: true })
    }

    var token = token_for(message, span, boundary)

    // A word from inside a guess is read as prose, whatever its line looks like.
    if is_laid_out_as_code and span.guess is none { token.might_be_code = true }
    found.push(token)
  }

  found
}

fn token_for(message: Str, span: Span, boundary: Boundary) -> Token {
  var token = Token {
    start: span.start,
    word: "",
    starts_sentence: boundary.ends_sentence(),
    expects_capital: boundary.expects_capital(),
    calls_for_period: boundary.calls_for_period(),
    may_be_surname: boundary.may_precede_surname(),
  }

  if span.kind == :gap { return token }

  // With a period in it, as in "1.200", a number is cut out as code.
  token.is_number = span.text.bytes.all(byte => byte.is_digit() or byte == '.')
  if span.kind == :word {
    first_unexpected = if token.expects_capital { 1 } else { 0 }
    token.word = lookup_key(span.text)
    token.is_name = span.text.char_list()[first_unexpected..].any(unicode.is_upper)
    token.might_be_code =
      code.touches_symbol(message[..span.start], span.text, message[span.end()..])
  } else {
    token.word = "…"
    token.first_word = lookup_key(span.text[..word_size(span.text)])
    token.is_name = true
  }

  token
}

pub type Context { tokens: [Token], at: Int }

pub fn Context.new(tokens: [Token], start: Int) -> Context {
  Context { tokens, at: tokens.partition_point(token => token.start < start) }
}

pub fn Context.previous(self) -> Context { Context { tokens: @tokens, at: @at - 1 } }
pub fn Context.next(self) -> Context { Context { tokens: @tokens, at: @at + 1 } }

// The sentence's next word, whatever marks come between.
pub fn Context.next_in_sentence(self) -> Context? {
  var at = @next()
  while not (try @tokens.get(at.at)).starts_sentence {
    if not at.word().is_empty() { return at }
    at = at.next()
  }

  none
}

pub fn Context.previous_in_sentence(self) -> Context? {
  var at = self
  while not (try @tokens.get(at.at)).starts_sentence {
    at = at.previous()
    if not at.word().is_empty() { return at }
  }

  none
}

// This is empty past either end of the clause.
pub fn Context.word(self) -> Str {
  if @tokens.get(@at) is some(token) { token.word } else { "" }
}

pub fn Context.first_word(self) -> Text { @tokens.get(@at)?.first_word else Text(@word()) }

pub fn Context.start(self) -> Int { @tokens[@at].start }
pub fn Context.is_name(self) -> Bool { @tokens.get(@at)?.is_name else false }
pub fn Context.is_number(self) -> Bool { @tokens.get(@at)?.is_number else false }
pub fn Context.might_be_code(self) -> Bool { @tokens[@at].might_be_code }
pub fn Context.expects_capital(self) -> Bool { @tokens[@at].expects_capital }

// Whether the period of an abbreviation here is also the sentence's.
pub fn Context.keeps_period(self) -> Bool { @tokens.get(@at + 1)?.calls_for_period else true }

// A name after a title is found in two ways. This one raises a question about a listed word, as in
// "Dr. Vives". It needs the period and a capital, but one line break may come between.
pub fn Context.may_be_surname(self) -> Bool { @tokens[@at].may_be_surname }

// This one keeps "Sra. Olarte" from being named as an unlisted verb. It takes a word in any case,
// and most marks or a line break in place of the period, but not both a period and a new line.
pub fn Context.loosely_follows_title(self) -> Bool {
  @expects_capital() and is_title(@previous().previous().word())
}
