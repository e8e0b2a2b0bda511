import ./helpers { reference_lookalikes }

// So a word can't be taken off either list later without failing a test of conversion.
test "every lookalike is used in a sentence of the reference" {
  listed = lookalikes.keys() + rarely_reader.keys()
  expect listed.filter(word => not reference_lookalikes.has(word)) == []
}
