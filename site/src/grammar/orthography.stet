// The rules for written accents, as a school grammar gives them, by counting syllables. The proofs
// in accents.stet hold the code to these, so don't share anything between the two.

pub spec fn has_mark(letter: Char) -> Bool { unmarked(letter) != letter }

pub spec fn unmarked(letter: Char) -> Char {
  match letter {
    'á' => 'a'
    'é' => 'e'
    'í' => 'i'
    'ó' => 'o'
    'ú' => 'u'
    else => letter
  }
}

// Whether someone who reads the word aloud stresses the vowel at `at`.
pub spec fn is_stressed_at(word: [Char], at: Int) -> Bool {
  if word.find_where(has_mark) is some(marked) {
    at == marked
  } else {
    has_vowel_at(word, at) and not takes_mark(word, at)
  }
}

// Whether the word has just the accent that the rules call for, if it's stressed at `stressed`.
pub spec fn is_spelled_for(word: [Char], stressed: Int) -> Bool {
  every at in 0..word.size {
    has_mark(word[at]) == (at == stressed and takes_mark(word.map(unmarked), stressed))
  }
}

// The functions from here on are about words whose accents have been taken off.
pub spec fn takes_mark(word: [Char], stressed: Int) -> Bool {
  // A stressed i or u that would otherwise be a glide, as in "envía" and "reúne".
  if has_closed_at(word, stressed)
      and (has_open_at(word, stressed - 1) or has_vowel_at(word, stressed + 1)) {
    return true
  }

  ends_softly = word.last() is some('a' | 'e' | 'i' | 'o' | 'u' | 'n' | 's')
  match syllables_from(word, stressed + 1) {
    // Aguda, as in "avisá", but not a word of one syllable.
    0 => ends_softly and syllables_from(word, 0) > 1
    // Llana, as in "fácil".
    1 => not ends_softly
    // Esdrújula, as in "avísame".
    else => true
  }
}

// The number of syllables whose vowels begin at `from` or later.
pub spec fn syllables_from(word: [Char], from: Int) -> Int {
  decreases word.size - from

  if from >= word.size {
    0
  } else {
    Int(starts_syllable(word, from)) + syllables_from(word, from + 1)
  }
}

// Vowels that stand together share a syllable, except for two open ones, as in "le-e", and for a
// closed one that leads from an open one to another vowel, as in "pa-ra-no-ia".
pub spec fn starts_syllable(word: [Char], at: Int) -> Bool {
  parts_from_previous =
    has_open_at(word, at - 1) and (has_open_at(word, at) or has_vowel_at(word, at + 1))
  has_vowel_at(word, at) and (not has_vowel_at(word, at - 1) or parts_from_previous)
}

pub spec fn has_vowel_at(word: [Char], at: Int) -> Bool {
  has_open_at(word, at) or has_closed_at(word, at)
}

spec fn has_open_at(word: [Char], at: Int) -> Bool { word.get(at) is some('a' | 'e' | 'o') }
spec fn has_closed_at(word: [Char], at: Int) -> Bool { word.get(at) is some('i' | 'u') }
