// The message as it was typed, and what the writer has said about its uncertain words.
import json { Json }
import ./grammar/address { Forms }

// An answer holds all three forms, so it's still good when another client is chosen.
// Test an optional one with `is`. In Stet 56's pages, `== some(:leave)` is true of any answer.
pub type Answer = reader(Forms) | leave
pub Answer is Json

// Each is filed under the byte where its word starts.
pub type Answers = Map<Int, Answer>

pub data Draft { text: Text = "", answers: Answers = Map() }
pub Draft is Json

// An answer follows its word through an edit. It's forgotten if its passage changes, since neither
// "Ana puede" nor "puede que llueva" is what was asked about "puede". The caret is where the edit
// ended in the new text. It only tells identical passages apart, since an undo may leave it
// elsewhere.
pub fn Draft.edited(self, text: Str, caret: Int) -> Draft {
  claim result.text == text
  claim every start, answer in result.answers {
    any old_start, old_answer in @answers {
      answer == old_answer and passage_around(text, start) == passage_around(@text, old_start)
    }
  }

  claim every start, answer in @answers {
    if place_after_edit(@text, text, start, caret) is some((at, true)) {
      result.answers.get(at) == answer
    }
  }

  var answers: Answers = Map()
  for start, answer in @answers {
    (at, is_sure) = place_after_edit(@text, text, start, caret) else continue
    if is_sure or not answers.has(at) { answers[at] = answer }
  }

  Draft { text, answers }
}

// Where a word is now, if its passage lies before or after what changed, and whether the caret
// bears that out.
fn place_after_edit(before: Str, after: Str, start: Int, caret: Int) -> (Int, Bool)? {
  passage = try passage_around(before, start)
  moved = start + after.size - before.size
  may_stay = after.starts_with(before[..start]) and passage_around(after, start) == passage
  may_move = after.ends_with(before[start..]) and passage_around(after, moved) == passage
  if may_move and (moved >= caret or not may_stay) { return (moved, moved >= caret) }
  if may_stay { (start, start < caret) } else { none }
}

// An edit puts `typed` in place of `selected`. It keeps each answer whose passage ends before
// that, or starts after it.
pub proof fn keeps_answers_outside_an_edit(
  draft: Draft,
  head: Str,
  selected: Str,
  typed: Str,
  tail: Str,
  text: Str,
) {
  require draft.text.bytes == head.bytes + selected.bytes + tail.bytes
  require text.bytes == head.bytes + typed.bytes + tail.bytes

  spec kept = draft.edited(text, head.size + typed.size).answers
  claim every start, answer in draft.answers {
    ends_in_head = any at in start..head.size {
      draft.text.bytes.get(at) is some('.' | '!' | '?' | '\n')
    }

    if draft.text.slice(start, draft.text.size) is not none and ends_in_head {
      kept.get(start) == answer
    }
  }

  claim every start, answer in draft.answers {
    starts_in_tail = any at in head.size + selected.size..start {
      draft.text.bytes.get(at) is some('.' | '!' | '?' | '\n')
    }

    if draft.text.slice(start, draft.text.size) is not none and starts_in_tail {
      kept.get(start + typed.size - selected.size) == answer
    }
  }
}

// A passage is the text that an answer depends on. It's like a sentence, but ends at every one of
// these marks, even the period of "Sra.", so that it can be found without reading the message.
const passage_ends = ascii_set(".!?\n")

// The passage that `at` is in, as its parts before and after that.
fn passage_around(text: Str, at: Int) -> (Str, Str)? {
  _ = try text.slice(at, text.size)
  (text[passage_start(text, at)..at].trim_start(), text[at..passage_end(text, at)].trim_end())
}

fn passage_start(text: Str, inside: Int) -> Int {
  require 0 <= inside <= text.size

  // The claim on `edited` rests on this and the next, so they name the marks themselves.
  claim 0 <= result <= inside
  claim result == 0 or text[result - 1] is '.' | '!' | '?' | '\n'
  claim every at in result..inside { text[at] is not '.' | '!' | '?' | '\n' }

  var start = inside
  while start > 0 and not passage_ends.has(text[start - 1]) { start -= 1 }

  start
}

fn passage_end(text: Str, inside: Int) -> Int {
  require 0 <= inside <= text.size
  claim inside <= result <= text.size
  claim result == text.size or text[result] is '.' | '!' | '?' | '\n'
  claim every at in inside..result { text[at] is not '.' | '!' | '?' | '\n' }

  var end = inside
  while end < text.size and not passage_ends.has(text[end]) { end += 1 }

  end
}
