// The words that the page can't convert or ask about, so that the writer has to check them by hand.
import ./conversion { Converted, convert, verdict }
import ./draft { Answers }
import ./grammar/address { Address }
import ./grammar/gender { Gender, ends_like_lo }
import ./grammar/lexicon { Lexicon }
import ./informado
import ./reading/context { tokens }
import ./reading/guess { Grounds }
import ./reading/pieces { Piece, may_call_her_lo, read_guesses }
import ./reading/spans { scan }

pub type Reason = unlisted_verb | informado | in_guess(Grounds)

pub data Check { word: Text, reason: Reason }

pub fn words_to_check(
  lexicon: Lexicon,
  words: [Converted],
  target: Address,
  gender: Gender = :not_said,
) -> List<Check> {
  claim every word in words {
    if word.piece.is_unlisted_verb {
      result.has(Check { word: word.piece.span.text, reason: :unlisted_verb })
    }
  }

  wrong_informados = informado.in_wrong_gender(lexicon, words, gender)
  var checks = List<Check>()
  for word in words {
    if word.piece.is_unlisted_verb {
      checks.push(Check { word: word.piece.span.text, reason: :unlisted_verb })
    }

    if wrong_informados.has(word.piece.span.start) {
      checks.push(Check { word: word.piece.span.text, reason: :informado })
    }
  }

  for piece in read_guesses(lexicon, words.map(word => word.piece.span), gender) {
    if piece.span.guess is some(guess) and is_wrong_in_prose(piece, target) {
      checks.push(Check { word: piece.span.text, reason: :in_guess(guess.grounds) })
    }
  }

  checks
}

// Whether the word would have been converted unasked, or asked about for having the other gender.
fn is_wrong_in_prose(piece: Piece, target: Address) -> Bool {
  match verdict(piece, target, none) {
    :settled(text) => text != piece.span.text
    :asked => piece.mention is some(mention) and mention.has_other_gender()
    else => false
  }
}

// Whether the letter gets its tick.
pub fn is_finished(words: [Converted], checks: [Check]) -> Bool {
  checks.is_empty() and not words.any(word => word.verdict is :asked)
}

// A letter to a woman has no tick while it may call her "lo", unless the writer left that word.
pub proof fn never_ticks_her_as_lo(
  lexicon: Lexicon,
  message: Str,
  answers: Answers,
  checks: [Check],
) {
  spec words = convert(lexicon, message, :usted, answers, gender: :woman)
  claim every word in words {
    span = word.piece.span
    if is_finished(words, checks)
        and may_call_her_lo(lexicon, span, tokens(message, scan(message))) {
      answers.get(span.start) is some(:leave) or not ends_like_lo(word.text())
    }
  }
}

pub fn counted(checks: [Check]) -> Text {
  "{checks.size.with_noun("word", "words")} to check by hand"
}
