// Usted's direct object is "lo" for a man and "la" for a woman. Vos and tú have "te" for both.
import json { Json }

pub table Gender | label: Str {
  not_said       | "not said"
  man            | "a man"
  woman          | "a woman"
}

pub Gender is Json

pub fn Gender.is_opposite_of(self, other: Gender) -> Bool {
  (self, other) is (:man, :woman) | (:woman, :man)
}

// Puts this gender on the lo or la that a word ends in. Each is one syllable, so no accent moves.
pub fn Gender.put_on(self, word: Str) -> Text {
  vowel = match (self, word.bytes.last()) {
    (:man, some('a')) => "o"
    (:man, some('A')) => "O"
    (:woman, some('o')) => "a"
    (:woman, some('O')) => "A"
    else => return word
  }

  word[..word.size - 1] + vowel
}
