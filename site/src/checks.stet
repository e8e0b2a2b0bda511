// The words that the page can't convert or ask about, so that the writer has to check them by hand.
import ./conversion { Converted, converts_unasked }
import ./grammar/address { Address }
import ./grammar/gender { Gender }
import ./grammar/lexicon { Lexicon }
import ./questions { is_pressing }
import ./reading/guess { Grounds }
import ./reading/pieces { read_guesses }

pub type Reason = unlisted_verb | in_guess(Grounds)

pub data Check { word: Text, reason: Reason }

pub fn words_to_check(
  lexicon: Lexicon,
  words: [Converted],
  target: Address,
  gender: Gender = :not_said,
) -> List<Check> {
  claim every word in words {
    if word.piece.is_unlisted_verb {
      result.has(Check { word: word.piece.span.text, reason: :unlisted_verb })
    }
  }

  var checks = List<Check>()
  for word in words {
    if word.piece.is_unlisted_verb {
      checks.push(Check { word: word.piece.span.text, reason: :unlisted_verb })
    }
  }

  for piece in read_guesses(lexicon, words.map(word => word.piece.span), gender) {
    has_other_gender = piece.mention is some(it) and it.has_other_gender() and not it.is_unlikely
    if piece.span.guess is some(guess) and (converts_unasked(piece, target) or has_other_gender) {
      checks.push(Check { word: piece.span.text, reason: :in_guess(guess.grounds) })
    }
  }

  checks
}

// Whether the letter gets its tick.
pub fn is_finished(words: [Converted], checks: [Check]) -> Bool {
  checks.is_empty() and not words.any(is_pressing)
}

pub fn counted(checks: [Check]) -> Text {
  "{checks.size.with_noun("word", "words")} to check by hand"
}
