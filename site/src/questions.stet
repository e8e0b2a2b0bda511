// The questions about uncertain words. One may cover several words, as in "se preocupe".
import ./conversion { Converted, chosen_forms, convert }
import ./draft { Answer, Answers }
import ./grammar/address { Address, Forms }
import ./grammar/gender { Gender }
import ./grammar/lexicon { Lexicon }
import ./reading/context { lookup_key }
import ./reading/meaning { Meaning }
import ./reading/mention { Mention }

const context_size = 8

// The start of the word that carries this one's question.
pub fn asked_at(word: Converted) -> Int { word.piece.mention?.leader else word.piece.span.start }

// A word that converts unasked in one message is never set aside in another.
pub proof fn never_sets_aside_what_converts_elsewhere(
  lexicon: Lexicon,
  one: Str,
  another: Str,
  target: Address,
  answers: Answers,
  gender: Gender,
) {
  claim every here in convert(lexicon, one, target, Map(), gender: gender) {
    every there in convert(lexicon, another, target, answers, gender: gender) {
      is_same_word = lookup_key(here.piece.span.text) == lookup_key(there.piece.span.text)
      if is_same_word and here.is_changed() { there.verdict is not :set_aside }
    }
  }
}

pub fn open_questions(words: [Converted]) -> List<Int> {
  claim every word in words { word.verdict is not :asked or result.has(asked_at(word)) }

  var starts = List<Int>()
  for word in words {
    if word.verdict is :asked and not starts.has(asked_at(word)) { starts.push(asked_at(word)) }
  }

  starts
}

// The starts of the words whose answers fitted before the verbs changed, and no longer do. One that
// followed such a word's lead goes with it, or "se equivoca" would be left as "te equivoca".
pub fn lapsed(before: [Converted], after: [Converted], answers: Answers) -> Set<Int> {
  kept = Set.of(answered(after, answers))
  lost = Set.of(answered(before, answers).filter(start => not kept.has(start)))
  Set.of(
    before
      .filter(word => lost.has(word.piece.span.start) or lost.has(asked_at(word)))
      .map(word => word.piece.span.start)
  )
}

// The starts of the words whose answers fit them.
fn answered(words: [Converted], answers: Answers) -> List<Int> {
  words.filter_map(word => {
    start = word.piece.span.start
    (mention, answer) = (try word.piece.mention, answers.get(start))
    if answer is some(:leave) or chosen_forms(mention, answer) is not none { start } else { none }
  })
}

pub data Question {
  word: Converted,
  mention: Mention,
  // The word, those that go with it, and whatever stands between them.
  phrase: List<Converted>,
  // A little of the line on either side.
  before: Text,
  after: Text,
}

pub fn question_at(words: [Converted], start: Int) -> Question? {
  word = try words.first_where(it => it.piece.span.start == start)
  first = try words.find_where(it => asked_at(it) == start)
  end = (try words.find_last_where(it => asked_at(it) == start)) + 1
  before = typed(words[max(0, first - context_size)..first])
  after = typed(words[end..min(words.size, end + context_size)])
  Question {
    word,
    mention: try word.piece.mention,
    phrase: words[first..end],
    before: before.cut_last('\n').1 else before,
    after: after.cut('\n').0,
  }
}

pub fn Question.start(self) -> Int { @word.piece.span.start }
pub fn Question.as_typed(self) -> Text { typed(@phrase) }

// How the whole phrase reads, if its main word has these forms.
pub fn Question.phrase_forms(self, forms: Forms) -> Forms {
  var whole = Forms { vos: "", tu: "", usted: "" }
  for word in @phrase {
    part = @forms_for(word, forms)
    whole.vos.add(part?.vos else word.piece.span.text)
    whole.tu.add(part?.tu else word.piece.span.text)
    whole.usted.add(part?.usted else word.piece.span.text)
  }

  whole
}

// How the client gets the whole phrase, if this meaning is chosen.
pub fn Question.spelling(self, meaning: Meaning, target: Address) -> Text {
  @phrase_forms(@mention.for_client(meaning.forms)).said_to(target)
}

pub type Advice = same_either_way | choose_a_meaning | only_if_reader

// What to tell the writer while no meaning is in use. A word that's beyond question gets none.
pub fn Question.advice(self, target: Address) -> Advice? {
  if @mention.doubt is none and @mention.meanings.size == 1 { return none }

  // This is stricter than a moot verdict. Each choice has to read just as the phrase was typed,
  // so an answer that would only put an accent back still makes a difference.
  is_same = @mention.meanings.all(meaning => @spelling(meaning, target) == @as_typed())
  if is_same { return :same_either_way }
  if @mention.doubt is none { :choose_a_meaning } else { :only_if_reader }
}

// What one answer says about each word that the question covers.
pub fn Question.spread(self, answer: Answer) -> Answers {
  // A click answers only for the word that was asked about, and for those that follow its lead.
  claim every start, _ in result {
    any word in @phrase {
      word.piece.span.start == start and asked_at(word) == @start()
    }
  }

  claim if result.get(@start()) is some(given) { given == answer }
  claim every _, given in result { (given is :leave) == (answer is :leave) }

  var answers: Answers = Map()
  for word in @phrase {
    if asked_at(word) != @start() { continue }
    answers[word.piece.span.start] = match answer {
      :reader(forms) => :reader(@forms_for(word, forms) else continue)
      :leave => :leave
    }
  }

  answers
}

// A word that follows another's lead has only one meaning.
fn Question.forms_for(self, word: Converted, forms: Forms) -> Forms? {
  if word.piece.span.start == @start() { return forms }
  if asked_at(word) == @start() { (try word.piece.mention).meanings[0].forms } else { none }
}

fn typed(words: [Converted]) -> Text { words.map(word => word.piece.span.text).join("") }
