import ../grammar/accents
import ../grammar/address { Address, Forms }
import ../grammar/gender { Gender }
import ./context { lookup_key }

// One thing that a word may mean, if it's said to the reader.
pub data Meaning {
  gloss: Text,
  forms: Forms,
  // The word means this only if an accent was left off. The forms have theirs.
  lacks_accent: Bool = false,
  // Usted's form ends in a lo or a la that gives the reader this gender.
  gender: Gender = :not_said,
}

// Whether the text is this meaning's form for the address, apart from any accent that was left off.
pub fn Meaning.is_spelled(self, address: Address, text: Str) -> Bool {
  form = @forms.said_to(address)
  form == text or (@lacks_accent and accents.unaccented(lookup_key(form)) == lookup_key(text))
}

// An answer that an older version saved has the word as it was typed, as in "tenes".
pub fn Meaning.is_chosen_by(self, answer: Forms) -> Bool {
  @forms == answer or Address.all.all(address => @is_spelled(address, answer.said_to(address)))
}

// Keeps the first of any meanings that are said alike.
pub fn distinct(meanings: [Meaning]) -> List<Meaning> {
  claim result.is_empty() == meanings.is_empty()

  var kept = List<Meaning>()
  for meaning in meanings {
    if not kept.any(other => other.forms == meaning.forms) { kept.push(meaning) }
  }

  kept
}
