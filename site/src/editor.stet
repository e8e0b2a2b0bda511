// The state of the editor, and all that follows from it.
import storage
import ./checks
import ./client_book
import ./conversion { Converted, convert }
import ./draft { Answer, Draft }
import ./grammar/models { Model }
import ./mix { main_address, usage }
import ./questions { Question, asked_at, lapsed, open_questions, question_at }
import ./samples { Sample }
import ./verb_book

// The start of the word that was last clicked.
var picked: Int? = none

live saved =
  storage.slot("draft", Draft { text: Sample.mixed.text }, on.outside_change: @picked = none)

pub live target = client_book.chosen.address
live gender = client_book.chosen.gender_in_use()
pub live text = @saved.value.text
pub live answers = @saved.value.answers
pub live words = convert(verb_book.known_words, @text, @target, @answers, gender: @gender)
pub live usages = @words.filter_map(word => usage(word.piece, @answers))
pub live prevailing = main_address(@usages, @target)

pub live strays =
  @words.filter(word => usage(word.piece, @answers)?.strays_from(@prevailing) else false)

// The starts of the words that have a question.
pub live to_answer = open_questions(@words)
pub live to_check = checks.words_to_check(verb_book.known_words, @words, @target, gender: @gender)
pub live is_finished = checks.is_finished(@words, @to_check)

// The word that was clicked, or else the first to answer. A change to the verbs can leave the one
// that was clicked with nothing to ask.
pub live question =
  [@picked, @to_answer.first()].filter_map(start => question_at(@words, try start)).first()

pub fn write(typed: Str, caret: Int) {
  @picked = none
  @saved.change(it => it = it.edited(typed, caret))
}

pub fn pick(word: Converted) { @picked = asked_at(word) }

pub fn put_back() { @picked = none }

pub fn answer(asked: Question, given: Answer) {
  shown_text = Text(@text)
  @picked = none
  @saved.change(it => {
    // Another tab may have changed the draft since this one drew the question.
    if it.text != shown_text { return }
    for start, each_answer in asked.spread(given) { it.answers[start] = each_answer }
  })
}

pub fn remodel_verb(infinitive: Str, model: Model) {
  before = @words
  verb_book.remodel(infinitive, model)
  forget_lapsed_answers(before)
}

pub fn remove_verb(infinitive: Str) {
  before = @words
  verb_book.remove(infinitive)
  forget_lapsed_answers(before)
}

// If they were only ignored, they'd convert their words unasked once the verb was added again.
fn forget_lapsed_answers(before: [Converted]) {
  (shown_text, starts) = (Text(@text), lapsed(before, @words, @answers))
  if starts.is_empty() { return }
  @saved.change(it => {
    if it.text == shown_text { it.answers.retain((start, _) => not starts.has(start)) }
  })
}

// Whether starting over would lose something that the person wrote.
pub live has_own_writing =
  not @text.is_blank() and not Sample.all.any(sample => sample.text == @text)

pub fn start_over(fresh: Str) {
  @picked = none
  @saved.set(Draft { text: fresh })
}
