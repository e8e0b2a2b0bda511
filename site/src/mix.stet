// Which ways of addressing the reader a message uses, and which words stray from the main one.
import ./draft { Answers }
import ./conversion { chosen_forms }
import ./grammar/address { Address }
import ./reading/pieces { Piece }

// The addresses that a word is right for as it was typed. "Te" is right for both vos and tú.
pub data Usage { addresses: List<Address>, is_certain: Bool }

// Returns none for a word that doesn't address the reader, or is set aside.
pub fn usage(piece: Piece, answers: Answers) -> Usage? {
  // A word is never held against a message on a guess.
  claim if result is some(used) and used.is_certain {
    piece.mention is some(found)
      and (found.doubt is none or answers.get(piece.span.start) is some(:reader(_)))
  }

  // An unanswered word that's beyond doubt suits just the addresses that could have typed it.
  claim if piece.mention is some(found)
      and found.doubt is none
      and not found.is_set_aside
      and not answers.has(piece.span.start) {
    result is some(used) and used.is_certain and every address: Address {
      used.addresses.has(address)
        == any meaning in found.meanings { meaning.is_spelled(address, piece.span.text) }
    }
  }

  mention = try piece.mention
  answer = answers.get(piece.span.start)
  chosen = chosen_forms(mention, answer)
  if answer is some(:leave) or (mention.is_set_aside and chosen is none) { return none }

  possible = if chosen is some(forms) {
    mention.meanings_chosen_by(forms)
  } else {
    mention.meanings
  }

  Usage {
    addresses: Address.all.filter(address => {
      possible.any(meaning => meaning.is_spelled(address, piece.span.text))
    }),
    is_certain: mention.doubt is none or chosen is not none,
  }
}

// An uncertain word is never called a stray, since it may not be about the reader at all.
pub fn Usage.strays_from(self, main: Address) -> Bool { @is_certain and not @addresses.has(main) }

fn strays(usages: [Usage], main: Address) -> Int { usages.count(it => it.strays_from(main)) }

// The address that most of the message is in. A tie goes to the one that the client expects.
pub fn main_address(usages: [Usage], expected: Address) -> Address {
  claim every other: Address { strays(usages, result) <= strays(usages, other) }
  claim if strays(usages, expected) == strays(usages, result) { result == expected }

  // Something is marked as a stray just when no one address suits every certain word.
  claim usages.any(it => it.strays_from(result)) == every address: Address {
    usages.any(it => it.is_certain and not it.addresses.has(address))
  }

  var main = expected
  if strays(usages, :vos) < strays(usages, main) { main = :vos }
  if strays(usages, :tu) < strays(usages, main) { main = :tu }
  if strays(usages, :usted) < strays(usages, main) { main = :usted }
  main
}
