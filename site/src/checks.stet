// The words that the page can't convert or ask about, so that the writer has to check them by hand.
import ./conversion { Converted }
import ./questions { is_pressing }

pub type Reason = unlisted_verb

pub data Check { word: Text, reason: Reason }

pub fn words_to_check(words: [Converted]) -> List<Check> {
  claim every word in words {
    if word.piece.is_unlisted_verb {
      result.has(Check { word: word.piece.span.text, reason: :unlisted_verb })
    }
  }

  var checks = List<Check>()
  for word in words {
    if word.piece.is_unlisted_verb {
      checks.push(Check { word: word.piece.span.text, reason: :unlisted_verb })
    }
  }

  checks
}

// Whether the letter gets its tick.
pub fn is_finished(words: [Converted], checks: [Check]) -> Bool {
  checks.is_empty() and not words.any(is_pressing)
}

pub fn counted(checks: [Check]) -> Text {
  "{checks.size.with_noun("word", "words")} to check by hand"
}
