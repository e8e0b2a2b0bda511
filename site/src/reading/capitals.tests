import ../grammar/helpers { known_words }
import ./pieces { read }

fn said_to_tu(message: Str) -> List<Text> {
  read(known_words, message).filter_map(piece => (try piece.mention).meanings[0].forms.tu)
}

test "capitals are kept, except for a polite Usted" {
  expect said_to_tu("Avisame. ¿PODÉS? Usá, usalo. Usalo")
    == ["Avísame", "PUEDES", "Usa", "úsalo", "Úsalo"]
  expect said_to_tu("Usted, y solo Usted") == ["Tú", "tú"]
}

test "an accent that's typed after its vowel is understood" {
  expect said_to_tu("pode\u{301}s avi\u{301}same") == ["puedes", "avi\u{301}same"]
}
