// The message as the client will get it.
import icons { Icon }
import widgets/toasts
import ../client_book
import ../conversion { Converted, whole_text }
import ../editor

action copy_letter() {
  skip if running

  waiting = editor.words.count(word => word.is_question())
  if not await Clipboard.write(whole_text(editor.words)) {
    toasts.show(
      "This browser wouldn't copy it. Select the message and copy it by hand.",
      kind: :error,
    )
  } else if waiting > 0 {
    toasts.show(
      "Copied, with {waiting.with_noun("uncertain word", "uncertain words")} still as typed.",
      kind: :warning,
    )
  } else {
    toasts.show("Copied.", kind: :success)
  }
}

pub view LetterSheet() {
  <section class="sheet" aria-labelledby="letter-title" data-address={editor.target.name}>
    <header>
      <h2 id="letter-title">
        "For {client_book.chosen.title()}, in " <i class="address">{editor.target.label}</i>
      </h2>
      <button class="primary" disabled={editor.text.is_blank()} on.click={copy_letter()}>
        <Icon name={icons.clipboard_copy}/>
        "Copy"
      </button>
    </header>
    if editor.text.is_blank() {
      <p class="writing blank">
        "Write or paste a draft, and it appears here in {editor.target.label}."
      </p>
    } else {
      <div class="writing letter" lang="es">
        for index, word in editor.words key index { <Word word={word}/> }
      </div>
    }
  </section>
}

view Word(word: Converted) {
  if word.piece.mention is not none {
    <span class="word {mark(word)}">{word.text()}</span>
  } else if word.piece.span.kind is :quotation | :code {
    <span class="verbatim" title="Quotations and code stay as typed">{word.text()}</span>
  } else if word.piece.is_unlisted_verb {
    <span class="unlisted" title="This verb isn't on the list, so it stays as typed">
      {word.text()}
    </span>
  } else {
    {word.text()}
  }
}

fn mark(word: Converted) -> Literal {
  match word.verdict {
    :settled(_) => if word.is_changed() { "changed" } else { "kept" }
    :waiting if word.is_question() => "question"
    :waiting if not (word.piece.mention?.is_unlikely else false) => "follower"
    else => "faint"
  }
}
