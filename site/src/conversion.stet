// Converts a message to one way of addressing its reader.
import ./draft { Answer, Answers }
import ./grammar/accents { unaccented }
import ./grammar/address { Address, Forms }
import ./grammar/gender { Gender }
import ./grammar/lexicon { Lexicon }
import ./reading/context { lookup_key }
import ./reading/doubts { needs_an_answer }
import ./reading/mention { Mention }
import ./reading/pieces { Piece, heeds_gender, is_cautious, is_listed, read }
import ./reading/spans { Span, is_on_quoted_line }

// What becomes of a word for one client. The letter's marks, questions and tick all go by this.
pub type Verdict =
  // It doesn't address the reader.
  | plain
  // It addresses the reader, and this is how the client expects it.
  | settled(Text)
  // It's uncertain, and has a question, which holds back the tick.
  | asked
  // It's uncertain, but probably not about the reader, so it has no question.
  | set_aside
  // It's uncertain, but would be spelled the same whatever the answer, a missing accent aside.
  | moot
  // It's both moot and set aside, so there's no reason to point it out.
  | ignored
  // The writer said to leave it.
  | left

pub data Converted { piece: Piece, verdict: Verdict }

pub fn Converted.text(self) -> Str {
  if @verdict is :settled(text) { text } else { @piece.span.text }
}

pub fn Converted.is_changed(self) -> Bool { @text() != @piece.span.text }

pub fn convert(
  lexicon: Lexicon,
  message: Str,
  target: Address,
  answers: Answers,
  gender: Gender = :not_said,
) -> List<Converted> {
  // The pieces are the whole message, in order.
  claim result.map(word => word.piece.span).flat_map(span => span.text.bytes) == message.bytes
  claim every word in result {
    word.text() == word.piece.span.text
      or may_become(lexicon, message, word.piece.span, word.text(), target, answers, gender)
  }

  claim every word in result { is_cautious(lexicon, word.piece) }
  claim every word in result { heeds_gender(lexicon, message, word.piece, gender) }
  claim every word in result {
    word.verdict == verdict(word.piece, target, answers.get(word.piece.span.start))
  }

  read(lexicon, message, gender).map(piece => {
    Converted { piece, verdict: verdict(piece, target, answers.get(piece.span.start)) }
  })
}

// The brief's rules. Quotations, code and unlisted verbs never change, and a word that might be a
// noun or about someone else, or is a verb only if an accent was left off, changes only once the
// writer has said that it's about the reader, and then only to the form that they chose, or
// that form with the client's own lo or la.
spec fn may_become(
  lexicon: Lexicon,
  message: Str,
  span: Span,
  text: Str,
  target: Address,
  answers: Answers,
  gender: Gender,
) -> Bool {
  word = lookup_key(span.text)
  is_as_answered = answers.get(span.start) is some(:reader(forms))
    and (text == forms.said_to(target) or (target == :usted and text == gender.put_on(forms.usted)))
  span.kind == :word
    and not is_on_quoted_line(message.bytes, span.start)
    and is_listed(lexicon, word)
    and (is_as_answered or not needs_an_answer(lexicon, word))
}

pub fn whole_text(converted: [Converted]) -> Text {
  claim result.bytes == converted.flat_map(word => word.text().bytes)

  var text = ""
  for word in converted { text.add(word.text()) }

  text
}

pub fn verdict(piece: Piece, target: Address, answer: Answer?) -> Verdict {
  mention = piece.mention else return :plain
  if answer is some(:leave) { return :left }
  if forms_in_use(mention, answer) is some(forms) { return :settled(forms.said_to(target)) }

  // It needn't be known which meaning it has, if this client gets them all spelled alike.
  if mention.doubt is none and mention.meanings.first() is some(first) {
    spelling = first.forms.said_to(target)
    if is_always(mention, target, spelling) { return :settled(spelling) }
  }

  is_moot = mention.meanings.all(meaning => meaning.is_spelled(target, piece.span.text))
  match (is_moot and not mention.has_other_gender(), mention.is_set_aside) {
    (false, false) => :asked
    (false, true) => :set_aside
    (true, false) => :moot
    (true, true) => :ignored
  }
}

// The forms that a word is converted by, if it's known which meaning it has.
pub fn forms_in_use(mention: Mention, answer: Answer?) -> Forms? {
  if chosen_forms(mention, answer) is some(forms) { return mention.for_client(forms) }
  if answer is some(:leave) or mention.doubt is not none { return none }
  if mention.meanings is [only] { only.forms } else { mention.presumed }
}

// An answer lapses if the words around it change so that it's no longer possible.
pub fn chosen_forms(mention: Mention, answer: Answer?) -> Forms? {
  :reader(forms) = try answer else return none
  if mention.meanings_chosen_by(forms).is_empty() { none } else { forms }
}

fn is_always(mention: Mention, target: Address, spelling: Str) -> Bool {
  mention.meanings.all(meaning => meaning.forms.said_to(target) == spelling)
}

// Leaving everything alone would keep the brief's rules too, so this says what does get converted.
pub proof fn converts_what_is_known(
  piece: Piece,
  mention: Mention,
  target: Address,
  answer: Answer?,
) {
  require piece.mention == some(mention)

  spec word = Converted { piece, verdict: verdict(piece, target, answer) }

  // With no answer, a word that's beyond doubt and has one meaning is converted.
  claim if answer is none and mention.doubt is none and mention.meanings is [only] {
    word.text() == only.forms.said_to(target)
  }

  claim if answer is none and mention.doubt is none and mention.presumed is some(forms) {
    word.text() == forms.said_to(target) or not mention.meanings.any(it => it.forms == forms)
  }

  // An answer is obeyed, but for a lo or a la of the other gender, which becomes the client's.
  spec not_offered = mention.in_other_gender + mention.before_verb_was_added
  claim every meaning in mention.meanings + not_offered {
    is_opposite = target == :usted
      and mention.meanings_chosen_by(meaning.forms)
        .any(it => it.gender.is_opposite_of(mention.gender))
    spelling = meaning.forms.said_to(target)
    if answer == some(:reader(meaning.forms)) {
      word.text() == if is_opposite { mention.gender.put_on(spelling) } else { Text(spelling) }
    }
  }

  // Whatever the reason for a doubt, the word waits for its answer as it was typed.
  claim if answer is none and mention.doubt is not none { word.text() == piece.span.text }

  claim if answer is some(:leave) { word.text() == piece.span.text }

  // No word that may be wrong for the client passes unmarked, unless all it lacks is its accent
  // or the client's gender has settled it.
  spec is_presumed = mention.presumed is some(forms) and word.text() == forms.said_to(target)
  claim every meaning in mention.meanings {
    wanted = meaning.forms.said_to(target)
    lacks_only_accent =
      meaning.lacks_accent and lookup_key(word.text()) == unaccented(lookup_key(wanted))
    if answer is none and word.text() != wanted {
      word.verdict is :asked | :set_aside or lacks_only_accent or is_presumed
    }
  }

  // Such a word goes without a question only on a hunch.
  claim if word.verdict is :set_aside { mention.is_set_aside }
}
