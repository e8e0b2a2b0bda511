import ../grammar/address { Forms }
import ../grammar/gender { Gender }
import ./doubts { Doubt }
import ./meaning { Meaning }

// A word that addresses the reader, or may. The forms of its meanings have the word's own capitals.
pub data Mention {
  // The ones that are offered.
  meanings: List<Meaning>,
  // These would give the client the wrong gender. An answer that chose one still stands.
  in_other_gender: List<Meaning> = [],
  // What a "te" could mean while its verb was unlisted. An answer that chose one still stands too.
  before_verb_was_added: List<Meaning> = [],
  // The client's.
  gender: Gender,
  // What the client's gender makes of a "te", unless there's a doubt or an answer.
  presumed: Forms? = none,
  doubt: Doubt? = none,
  // It's in doubt wherever it stands, and the words around it suggest that it isn't the reader.
  is_set_aside: Bool = false,
  // The start of the verb whose answer goes for this word too.
  leader: Int? = none,
}

// A mention that offers just those of the meanings that suit the client.
pub fn suited_to(client: Gender, possible: [Meaning]) -> Mention {
  Mention {
    meanings: possible.filter(meaning => not meaning.gender.is_opposite_of(client)),
    in_other_gender: possible.filter(meaning => meaning.gender.is_opposite_of(client)),
    gender: client,
  }
}

pub fn Mention.meanings_chosen_by(self, answer: Forms) -> List<Meaning> {
  (@meanings + @in_other_gender + @before_verb_was_added).filter(
    meaning => meaning.is_chosen_by(answer)
  )
}

// An answer is kept as it was clicked, and its lo or la follows whichever client is chosen.
pub fn Mention.for_client(self, forms: Forms) -> Forms {
  is_opposite = @meanings_chosen_by(forms).any(meaning => meaning.gender.is_opposite_of(@gender))
  if is_opposite { Forms { ..forms, usted: @gender.put_on(forms.usted) } } else { forms }
}

// Whether the word as it's typed may give the reader the wrong gender.
pub fn Mention.has_other_gender(self) -> Bool {
  @meanings.any(meaning => meaning.gender.is_opposite_of(@gender))
}
