// Usted's direct object is "lo" for a man and "la" for a woman. Vos and tú have "te" for both.
import json { Json }

pub table Gender | label: Str {
  not_said       | "not said"
  man            | "a man"
  woman          | "a woman"
}

pub Gender is Json

pub fn Gender.is_opposite_of(self, other: Gender) -> Bool {
  (self, other) is (:man, :woman) | (:woman, :man)
}

pub spec fn ends_like_lo(word: Str) -> Bool { word.bytes.last() is some('o' | 'O') }

// Puts this gender on the lo or la that a word ends in. Each is one syllable, so no accent moves.
pub fn Gender.put_on(self, word: Str) -> Text {
  claim if self == :not_said { result == word }
  claim result.size == word.size and every at in 0..word.size - 1 { result[at] == word[at] }
  claim if self == :woman { not ends_like_lo(result) }

  vowel = match (self, word.bytes.last()) {
    (:man, some('a')) => "o"
    (:man, some('A')) => "O"
    (:woman, some('o')) => "a"
    (:woman, some('O')) => "A"
    else => return word
  }

  word[..word.size - 1] + vowel
}
