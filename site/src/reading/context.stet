// What stands around a word: its neighbors, and its place in the sentence.
import unicode
import ./code
import ./letters { first_line, word_size }
import ./spans { Span }
import ./word_classes { is_title }

// A word, a quotation, some code, or a mark that ends a clause. Spaces are left out.
pub data Token {
  start: Int,
  // This is empty for punctuation.
  word: Text,
  // What code starts with, since "llamo/escribo" is taken for code.
  first_word: Text? = none,
  starts_sentence: Bool = false,
  // The sentence before it is over, and not just broken by a colon, an aside or an abbreviation.
  follows_full_stop: Bool = false,
  is_capitalized: Bool = false,
  // It has a capital that the sentence doesn't call for, or it's a quotation or code.
  is_name: Bool = false,
  // It has a capital after the period of "Sra." or another title, so it may not start a sentence.
  may_be_surname: Bool = false,
  is_number: Bool = false,
  might_be_code: Bool = false,
}

// The spelling that a word is looked up by.
pub fn lookup_key(text: Str) -> Text { unicode.nfc(unicode.lower(unicode.words(text).join(" "))) }

pub fn tokens(message: Str, spans: [Span]) -> List<Token> {
  var found = List<Token>(), starts_sentence = true, line_breaks = 0
  var follows_title = false, may_have_stopped = false
  var is_laid_out_as_code = code.is_laid_out_as_code(first_line(message), false)
  for span in spans {
    if span.text.bytes.find_last('\n') is some(at) {
      line = first_line(message[span.start + at + 1..])
      is_laid_out_as_code = code.is_laid_out_as_code(line, is_laid_out_as_code)
    }

    if span.kind == :gap and is_spacing(span.text) {
      if span.text == "\n" { line_breaks += 1 }
      continue
    }

    var token = token_for(message, span, starts_sentence or line_breaks > 0)

    // A word from inside a guess is read as prose, whatever its line looks like.
    if is_laid_out_as_code and span.guess is none { token.might_be_code = true }

    token.may_be_surname = token.is_capitalized and follows_title and line_breaks < 2
    follows_title =
      span.text == "." and found.last() is some(last) and is_title(last.first_word else last.word)

    // A line that was only wrapped goes on in lower case.
    goes_on = span.kind == :word and not token.is_capitalized and not token.is_number
    if line_breaks > 1 or (line_breaks == 1 and not goes_on) {
      found.push(Token { start: span.start - 1, word: "", starts_sentence: true })
    }

    // A sentence too goes on in lower case, as after "etc." or an ellipsis.
    if line_breaks > 0 { may_have_stopped = true }
    starts_anew = span.kind != :gap and not goes_on and not token.may_be_surname
    token.follows_full_stop = line_breaks > 1 or (may_have_stopped and starts_anew)
    may_have_stopped = match span.kind {
      :word => span.text.ends_with(".")
      :gap => may_have_stopped or span.text is "." | "!" | "?"
      :quotation | :code => false
    }

    starts_sentence = match span.kind {
      :word => span.text.ends_with(".")
      :gap => span.text is not "," | ";"
      :quotation | :code => true
    }

    line_breaks = 0
    found.push(token)
  }

  found
}

// Markdown's marks for emphasis don't come between two words.
fn is_spacing(gap: Str) -> Bool { gap is "*" | "_" or unicode.trim(gap).is_empty() }

fn token_for(message: Str, span: Span, starts_sentence: Bool) -> Token {
  start = span.start

  // With a period in it, as in "1.200", a number is cut out as code.
  is_number = span.text.bytes.all(byte => byte.is_digit() or byte == '.')
  match span.kind {
    :gap => Token { start, word: "", starts_sentence: span.text is "¿" | "¡" }
    :quotation | :code => {
      first_word = lookup_key(span.text[..word_size(span.text)])
      Token { start, word: "…", first_word, is_name: true, is_number }
    }
    :word => {
      letters = span.text.char_list()
      is_capitalized = unicode.is_upper(letters[0])
      is_name = letters[if starts_sentence { 1 } else { 0 }..].any(unicode.is_upper)
      might_be_code =
        code.touches_symbol(message[..start], span.text, message[start + span.text.size..])
      Token {
        start,
        word: lookup_key(span.text),
        starts_sentence,
        is_capitalized,
        is_name,
        is_number,
        might_be_code,
      }
    }
  }
}

pub type Context { tokens: [Token], at: Int }

pub fn Context.new(tokens: [Token], start: Int) -> Context {
  Context { tokens, at: tokens.partition_point(token => token.start < start) }
}

pub fn Context.previous(self) -> Context { Context { tokens: @tokens, at: @at - 1 } }
pub fn Context.next(self) -> Context { Context { tokens: @tokens, at: @at + 1 } }

// The sentence's next word, whatever marks come between.
pub fn Context.next_in_sentence(self) -> Context? {
  var at = @next()
  while not (try @tokens.get(at.at)).follows_full_stop {
    if not at.word().is_empty() { return at }
    at = at.next()
  }

  none
}

pub fn Context.previous_in_sentence(self) -> Context? {
  var at = self
  while not (try @tokens.get(at.at)).follows_full_stop {
    at = at.previous()
    if not at.word().is_empty() { return at }
  }

  none
}

// This is empty past either end of the clause.
pub fn Context.word(self) -> Str {
  if @tokens.get(@at) is some(token) { token.word } else { "" }
}

pub fn Context.first_word(self) -> Text { @tokens.get(@at)?.first_word else Text(@word()) }

pub fn Context.start(self) -> Int { @tokens[@at].start }
pub fn Context.is_name(self) -> Bool { @tokens.get(@at)?.is_name else false }
pub fn Context.may_be_surname(self) -> Bool { @tokens[@at].may_be_surname }
pub fn Context.is_number(self) -> Bool { @tokens.get(@at)?.is_number else false }
pub fn Context.might_be_code(self) -> Bool { @tokens[@at].might_be_code }
pub fn Context.starts_sentence(self) -> Bool { @tokens[@at].starts_sentence }

// Whether the period of an abbreviation here is also the sentence's.
pub fn Context.ends_sentence(self) -> Bool {
  next = @tokens.get(@at + 1) else return true
  next.is_capitalized or (next.word.is_empty() and next.starts_sentence)
}
