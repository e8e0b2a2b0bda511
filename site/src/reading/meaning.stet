import ../grammar/address { Forms }

// One thing that a word may mean, if it's said to the reader.
pub data Meaning { gloss: Text, forms: Forms }

// Keeps the first of any meanings that are said alike.
pub fn distinct(meanings: [Meaning]) -> List<Meaning> {
  claim result.is_empty() == meanings.is_empty()

  var kept = List<Meaning>()
  for meaning in meanings {
    if not kept.any(other => other.forms == meaning.forms) { kept.push(meaning) }
  }

  kept
}
