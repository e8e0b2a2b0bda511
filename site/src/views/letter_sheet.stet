// The message as the client will get it.
import icons { Icon }
import widgets/toasts
import ../checks
import ../client_book
import ../conversion { Converted, whole_text }
import ../editor
import ../questions { asked_at }
import ../reading/unlisted { guess_infinitive }
import ./verb_dialog { offer_to_add }
import ./word_card { WordCard }

action copy_letter() {
  skip if running

  warnings = loose_ends()
  if not await Clipboard.write(whole_text(editor.words)) {
    toasts.show(
      "This browser wouldn't copy it. Select the message and copy it by hand.",
      kind: :error,
    )
  } else if not warnings.is_empty() {
    toasts.show("Copied, with {warnings.join(" and ")}.", kind: :warning)
  } else {
    toasts.show("Copied.", kind: :success)
  }
}

fn loose_ends() -> List<Text> {
  var found = List<Text>()
  unanswered = editor.to_answer.size
  if unanswered > 0 {
    found.push("{unanswered.with_noun("uncertain word", "uncertain words")} still as typed")
  }

  if not editor.to_check.is_empty() { found.push(checks.counted(editor.to_check)) }
  found
}

pub view LetterSheet() {
  <section class="sheet" aria-labelledby="letter-title" data-address={editor.target.name}>
    <header>
      <h2 id="letter-title">
        "For {client_book.chosen.title()}, in " <i class="address">{editor.target.label}</i>
      </h2>
      <button class="primary" disabled={editor.text.is_blank()} on.click={copy_letter()}>
        <Icon name={icons.clipboard_copy}/>
        "Copy"
      </button>
    </header>
    if editor.text.is_blank() {
      <p class="writing blank">
        "Write or paste a draft, and it appears here in {editor.target.label}."
      </p>
    } else {
      // The card sticks inside this, so it never covers the header.
      <div class="body">
        <div class="writing letter" lang="es">
          for index, word in editor.words key index { <Word word={word}/> }
        </div>
        <WordCard/>
      </div>
    }
  </section>
}

view Word(word: Converted) {
  if word.piece.mention is not none {
    // A <button> would let the line break between a word and its comma.
    <span
      class="word {mark(word)}"
      role="button"
      tabindex="0"
      aria-current={editor.question?.start() == asked_at(word)}
      on.click={show_card(word)}
      on.keydown.enter.prevent={show_card(word)}
      on.keydown.space.prevent={show_card(word)}
    >
      {word.text()}
    </span>
  } else if word.piece.span.kind is :quotation | :code {
    <span class="verbatim" title="Quotations and code stay as typed">{word.text()}</span>
  } else if word.piece.is_unlisted_verb {
    <span
      class="unlisted"
      role="button"
      tabindex="0"
      title="This verb isn't on the list, so it stays as typed. Click to add it."
      on.click={offer_verb(word)}
      on.keydown.enter.prevent={offer_verb(word)}
      on.keydown.space.prevent={offer_verb(word)}
    >
      {word.text()}
    </span>
  } else {
    {word.text()}
  }
}

fn show_card(word: Converted) {
  editor.pick(word)
  Window.focus("card")
}

fn offer_verb(word: Converted) { offer_to_add(guess_infinitive(word.text())) }

fn mark(word: Converted) -> Literal {
  match word.verdict {
    :settled(_) => if word.is_changed() { "changed" } else { "kept" }
    :asked => "question"
    :set_aside | :moot | :left => "faint"
    :ignored | :plain => "unmarked"
  }
}
