// The message as it was typed, and what the writer has said about its uncertain words.
import json { Json }
import ./grammar/address { Forms }

// An answer holds all three forms, so it's still good when another client is chosen.
// Test an optional one with `is`. In Stet 56's pages, `== some(:leave)` is true of any answer.
pub type Answer = reader(Forms) | leave
pub Answer is Json

// Each is filed under the byte where its word starts.
pub type Answers = Map<Int, Answer>

pub data Draft { text: Text = "", answers: Answers = Map() }
pub Draft is Json

// An answer follows its word through an edit. It's forgotten if its sentence changes, since neither
// "Ana puede" nor "puede que llueva" is what was asked about "puede".
pub fn Draft.edited(self, text: Str) -> Draft {
  claim result.text == text
  claim every start, answer in result.answers {
    any old_start, old_answer in @answers {
      answer == old_answer and sentence_around(text, start) == sentence_around(@text, old_start)
    }
  }

  (same_start, same_end) = unchanged_ends(@text, text)
  is_new_message = (same_start + same_end) * 2 < min(@text.size, text.size)

  var answers: Answers = Map()
  if is_new_message { return Draft { text, answers } }
  for start, answer in @answers {
    if same_start <= start < @text.size - same_end { continue }
    moved = if start < same_start { start } else { start + text.size - @text.size }
    if sentence_around(text, moved) == sentence_around(@text, start) { answers[moved] = answer }
  }

  Draft { text, answers }
}

const sentence_ends = ascii_set(".!?\n")

// The sizes of what an edit left alone at the start and at the end.
fn unchanged_ends(before: Str, after: Str) -> (Int, Int) {
  start = before.common_prefix(after).size
  end = before[start..].common_suffix(after[start..]).size

  // When a whole sentence comes or goes, its neighbor may only happen to begin the same way.
  crosses_sentences = [before, after].any(text => {
    text[start..text.size - end].cut_in(sentence_ends).1 is some(rest) and not rest.is_blank()
  })

  if not crosses_sentences { return (start, end) }
  sentence = sentence_start(before, start)
  (sentence, before[sentence..].common_suffix(after[sentence..]).size)
}

// The sentence that `at` is in, as its parts before and after that.
fn sentence_around(text: Str, at: Int) -> (Str, Str)? {
  _ = try text.slice(at, text.size)
  (text[sentence_start(text, at)..at].trim_start(), text[at..sentence_end(text, at)].trim_end())
}

fn sentence_start(text: Str, inside: Int) -> Int {
  require 0 <= inside <= text.size

  // The claim on `edited` rests on this and the next, so they name the marks themselves.
  claim 0 <= result <= inside
  claim result == 0 or text[result - 1] is '.' | '!' | '?' | '\n'
  claim every at in result..inside { text[at] is not '.' | '!' | '?' | '\n' }

  var start = inside
  while start > 0 and not sentence_ends.has(text[start - 1]) { start -= 1 }

  start
}

fn sentence_end(text: Str, inside: Int) -> Int {
  require 0 <= inside <= text.size
  claim inside <= result <= text.size
  claim result == text.size or text[result] is '.' | '!' | '?' | '\n'
  claim every at in inside..result { text[at] is not '.' | '!' | '?' | '\n' }

  var end = inside
  while end < text.size and not sentence_ends.has(text[end]) { end += 1 }

  end
}
