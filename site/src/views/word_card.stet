// The card under the message. It asks about an uncertain word, or explains one that was clicked.
import icons { Icon }
import ../checks { Reason }
import ../conversion { forms_in_use }
import ../draft { Answer }
import ../editor
import ../grammar/address { Address, Forms }
import ../questions { Advice, Question }
import ../reading/doubts { Doubt }
import ../reading/unlisted { guess_infinitive }
import ./verb_dialog { offer_to_add }

table explain(doubt: Doubt?) -> Str {
  some(:third_person)   => "It might be about someone else."
  some(:speaker)        => "It might be about you, the writer."
  some(:noun)           => "It might be a noun, or some other word."
  some(:name)           => "With those capitals it might be a name."
  some(:missing_accent) => "It might be a verb that's missing its accent."
  some(:code)           => "It might be code, or part of a longer word."
  none                  => "It's about your reader, but may mean more than one thing."
}

table heading(reason: Reason) -> Str {
  :unlisted_verb                 => "Not on the verb list"
  :informado                     => "Not in this client's gender"
  :in_guess(:unclosed_quotation) => "After a quotation mark that's never closed"
  :in_guess(:unclosed_code)      => "After a backtick or a fence that's never closed"
  :in_guess(:statement)          => "On a line that was taken for code"
  :in_guess(:joined_words)       => "Run together with another word"
}

table advise(advice: Advice) -> Str {
  :same_either_way  => "For this client it's spelled the same either way."
  :choose_a_meaning => "Which is it?"
  :only_if_reader   => "Convert it only if it's about your reader."
}

pub view WordCard() {
  <aside id="card" tabindex="-1" aria-label="About this word" on.keydown.escape={editor.put_back()}>
    if editor.question is some(question) {
      <Asking question={question}/>
      <WordsToCheck/>
    } else {
      <Summary/>
    }
  </aside>
}

view Asking(question: Question) {
  live in_use = forms_in_use(question.mention, editor.answers.get(question.start()))

  <header>
    <p class="snippet" lang="es">
      {question.before} <b>{question.as_typed()}</b> {question.after}
    </p>
    if editor.to_answer.has(question.start()) {
      <span class="count">"{editor.to_answer.size} to answer"</span>
    } else {
      <button class="ghost icon small" aria-label="Close" on.click={editor.put_back()}>
        <Icon name={icons.x}/>
      </button>
    }
  </header>
  if @in_use is some(forms) {
    <ThreeForms forms={question.phrase_forms(forms)}/>
  } else if question.advice(editor.target) is some(advice) {
    <p class="why" aria-live="polite">"{explain(question.mention.doubt)} {advise(advice)}"</p>
  }
  <div class="choices" data-address={editor.target.name}>
    for index, meaning in question.mention.meanings key index {
      <Choice
        question={question}
        answer={:reader(meaning.forms)}
        spelling={question.spelling(meaning, editor.target)}
        gloss={meaning.gloss}
        is_chosen={@in_use == question.mention.for_client(meaning.forms)}
      />
    }
    <Choice
      question={question}
      answer={:leave}
      spelling={question.as_typed()}
      gloss="leave as typed"
      is_chosen={question.word.verdict is :left}
    />
  </div>
}

view Choice(question: Question, answer: Answer, spelling: Str, gloss: Str, is_chosen: Bool) {
  <button
    class="plain choice"
    class.leave={answer is :leave}
    aria-label="{spelling}: {gloss}"
    aria-pressed={is_chosen}
    on.click={
      // The next question takes this one's place, and a double click mustn't answer that too.
      if event.click_count > 1 { return }
      editor.answer(question, answer)
      Window.focus("card")
    }
  >
    <b lang="es">{spelling}</b>
    <small>{gloss}</small>
  </button>
}

view ThreeForms(forms: Forms) {
  <dl class="forms" lang="es">
    for address in Address.all {
      <div data-address={address.name}>
        <dt>{address.label}</dt>
        <dd>{forms.said_to(address)}</dd>
      </div>
    }
  </dl>
}

view Summary() {
  live changed = editor.words.count(word => word.is_changed())
  live set_aside = editor.words.filter(word => word.verdict is :set_aside)
  live left_to_do = if editor.to_check.is_empty() {
    "no questions left"
  } else {
    checks.counted(editor.to_check)
  }

  <p class="done" role="status">
    <Icon name={if editor.is_finished { icons.check } else { icons.triangle_alert }}/>
    "{@changed.with_noun("word", "words")} converted, and {@left_to_do}."
  </p>
  <WordsToCheck/>
  <Note
    title="Probably not about your reader, so left as typed"
    words={@set_aside.map(word => Text(word.text()))}
  />
  <p class="why">"Click a marked word to see its three forms, or to overrule the page."</p>
}

view WordsToCheck() {
  for index, reason in Set.of(editor.to_check.map(check => check.reason)).keys() key index {
    words = editor.to_check.filter(check => check.reason == reason).map(check => check.word)
    <Note title="{heading(reason)}, so check by hand" words={words}/>
    if reason is :unlisted_verb { <Offers words={words}/> }
  }
}

view Offers(words: [Text]) {
  <div class="offers">
    for guess in Set.of(words.map(word => guess_infinitive(word))).keys() {
      <button class="small" on.click={offer_to_add(guess)}>
        <Icon name={icons.plus}/>"Add “{guess}”"
      </button>
    }
  </div>
}

view Note(title: Str, words: [Text]) {
  if words.is_empty() { return }
  <p class="note">"{title}: " <i lang="es">{Set.of(words).keys().join(", ")}</i></p>
}
