// Where a Spanish word is stressed, and when that takes a written accent.
import ./orthography {
  has_mark, has_vowel_at, is_spelled_for, is_stressed_at, starts_syllable, syllables_from,
  takes_mark, unmarked,
}

table without_accent(letter: Char) -> Char {
  'á'  => 'a'
  'é'  => 'e'
  'í'  => 'i'
  'ó'  => 'o'
  'ú'  => 'u'
  else => letter
}

table with_accent(letter: Char) -> Char {
  'a'  => 'á'
  'e'  => 'é'
  'i'  => 'í'
  'o'  => 'ó'
  'u'  => 'ú'
  else => letter
}

fn is_accented(letter: Char) -> Bool { letter is 'á' | 'é' | 'í' | 'ó' | 'ú' }
fn is_strong(letter: Char) -> Bool { letter is 'a' | 'e' | 'o' }
fn is_vowel(letter: Char) -> Bool { letter is 'a' | 'e' | 'i' | 'o' | 'u' }

fn bare(word: [Char]) -> List<Char> { word.map(without_accent) }

// Each syllable has one vowel at its heart. An i or a u gives way to a strong vowel beside it, and
// of two weak vowels the second wins, as in "cuida".
fn is_heart(letters: [Char], at: Int) -> Bool {
  require 0 <= at < letters.size

  gives_way =
    (at > 0 and is_strong(letters[at - 1])) or (at + 1 < letters.size and is_vowel(letters[at + 1]))
  is_strong(letters[at]) or (is_vowel(letters[at]) and not gives_way)
}

fn last_heart(letters: [Char], before: Int) -> Int? {
  require 0 <= before <= letters.size
  claim if result is some(at) { 0 <= at < before and is_heart(letters, at) }
  claim every at in (result else -1) + 1..before { not is_heart(letters, at) }

  for at in reverse 0..before {
    if is_heart(letters, at) { return at }
  }

  none
}

// Without an accent, a word is stressed on its last syllable, or on the one before that if it ends
// in a vowel, an n or an s.
fn natural_stress(letters: [Char]) -> Int? {
  last = try last_heart(letters, letters.size)
  ending = letters[letters.size - 1]
  if is_vowel(ending) or ending is 'n' | 's' { last_heart(letters, last) else last } else { last }
}

// The position of the vowel that someone reading the word aloud would stress.
fn stress(word: [Char]) -> Int? {
  claim every at in 0..word.size { (result == at) == is_stressed_at(word, at) }
  claim (result is none) == every at in 0..word.size { not has_vowel_at(word.map(unmarked), at) }

  proof natural_stress_follows_the_rules(word)
  if word.find_where(is_accented) is some(at) { at } else { natural_stress(word) }
}

pub fn attach_letters(verb: [Char], pronouns: [Char]) -> List<Char> {
  require not pronouns.any(is_accented)

  // Nothing changes but accents.
  claim result.size == verb.size + pronouns.size
  claim every at in 0..verb.size { without_accent(result[at]) == without_accent(verb[at]) }
  claim every at in 0..pronouns.size { result[verb.size + at] == pronouns[at] }

  // The verb is still stressed on the same vowel.
  claim if stress(verb) is some(at) { stress(result) == at }

  // No accent is written unless the word would be misread without it.
  claim every at in 0..result.size {
    if is_accented(result[at]) { stress(verb) == at and natural_stress(bare(result)) != at }
  }

  claim every at in 0..verb.size {
    if is_stressed_at(verb, at) { is_spelled_for(result, at) }
  }

  var word = bare(verb)
  word.extend(pronouns)
  proof natural_stress_follows_the_rules(word)
  if stress(verb) is some(at) and natural_stress(word) != at { word[at] = with_accent(word[at]) }

  word
}

// Joins pronouns to a verb, so that "avisá" and "me" give "avisame", and "avisa" gives "avísame".
pub fn attach(verb: Str, pronouns: Str) -> Text {
  spec letters = verb.char_list()

  // These two are in the grammar's terms, and use none of the code above.
  claim result.char_list().map(unmarked) == (letters + pronouns.char_list()).map(unmarked)
  claim every at in 0..letters.size {
    if is_stressed_at(letters, at) and not pronouns.is_empty() {
      is_spelled_for(result.char_list(), at)
    }
  }

  if pronouns.is_empty() { return verb }
  spelled(attach_letters(verb.char_list(), bare(pronouns.char_list())))
}

pub fn unaccented(word: Str) -> Text { spelled(bare(word.char_list())) }

// Whether two spellings are read aloud alike, as "avisame" and the older "avisáme" are.
pub fn sound_alike(one: Str, other: Str) -> Bool {
  unaccented(one) == unaccented(other) and stress(one.char_list()) == stress(other.char_list())
}

fn spelled(letters: [Char]) -> Text {
  claim result.char_list() == letters

  var text = ""
  for letter in letters { text.push_char(letter) }

  text
}

// The code finds the stress from the hearts of syllables, and the grammar by counting them. They
// agree on every word.
proof fn natural_stress_follows_the_rules(word: [Char]) {
  claim every at in 0..word.size {
    (natural_stress(word) == at) == (has_vowel_at(word, at) and not takes_mark(word, at))
  } by {
    agree_on_letter(word, at)
  }
}

proof fn agree_on_letter(word: [Char], at: Int) {
  require 0 <= at < word.size
  claim (natural_stress(word) == at) == (has_vowel_at(word, at) and not takes_mark(word, at))

  one_heart_to_a_syllable(word, 0)
  one_heart_to_a_syllable(word, at + 1)
  hearts_between(word, 0, at)
  last = last_heart(word, word.size) else return
  if not is_heart(word, at) { return }
  hearts_between(word, last + 1, word.size)
  if at < last { hearts_between(word, at + 1, last) }
}

spec fn hearts_from(word: [Char], from: Int) -> Int {
  require from >= 0
  decreases word.size - from

  if from >= word.size { 0 } else { Int(is_heart(word, from)) + hearts_from(word, from + 1) }
}

proof fn hearts_between(word: [Char], from: Int, to: Int) {
  require 0 <= from <= to <= word.size
  claim hearts_from(word, from) >= hearts_from(word, to)
  claim (hearts_from(word, from) == hearts_from(word, to))
    == every at in from..to { not is_heart(word, at) }

  if from < to { hearts_between(word, from + 1, to) }
}

// Partway through a syllable, its heart may be still to come.
proof fn one_heart_to_a_syllable(word: [Char], from: Int) {
  require 0 <= from <= word.size

  spec is_heart_to_come =
    has_vowel_at(word, from) and not starts_syllable(word, from) and not is_heart(word, from - 1)
  claim hearts_from(word, from) == syllables_from(word, from) + Int(is_heart_to_come)

  if from < word.size { one_heart_to_a_syllable(word, from + 1) }
}
