// Copies the added verbs for someone else, and takes in theirs.
import icons { Icon }
import widgets/dialog
import widgets/toasts
import ../verb_book
import ../verb_lines { RefusedLine }

action copy_verbs() {
  skip if running

  count = verb_book.added.models.size
  if await Clipboard.write(verb_lines.write(verb_book.added)) {
    toasts.show("Copied {count.with_noun("verb", "verbs")}.", kind: :success)
  } else {
    toasts.show("This browser wouldn't copy them.", kind: :error)
  }
}

pub view VerbSharing() {
  var is_pasting = false

  <div class="sharing">
    <button class="ghost" disabled={verb_book.added.models.is_empty()} on.click={copy_verbs()}>
      <Icon name={icons.clipboard_copy}/>"Copy my verbs"
    </button>
    <button class="ghost" on.click={@is_pasting = true}>
      <Icon name={icons.clipboard_paste}/>"Paste verbs"
    </button>
  </div>
  if @is_pasting { <PasteDialog on.close={@is_pasting = false}/> }
}

view PasteDialog(on.close) {
  var pasted = ""
  var added_count: Int? = none
  var refused: List<RefusedLine> = []

  fn add_pasted() {
    (@added_count, @refused) = verb_book.paste(@pasted)
    @pasted = ""
    Window.focus("pasted-verbs")
  }

  <dialog.Dialog aria-labelledby="paste-title" on.close={on.close()}>
    <form on.submit={add_pasted()}>
      <h2 id="paste-title">"Paste verbs"</h2>
      <label>
        "Verbs, one to a line"
        <textarea
          id="pasted-verbs"
          lang="es"
          placeholder={"tocar\nforzar like contar"}
          autocapitalize="none"
          spellcheck="false"
          value={edit @pasted}
        ></textarea>
      </label>
      <p role="status">
        if @added_count is some(count) {
          "{count.with_noun("verb", "verbs")} added"
          if @refused.is_empty() {
            "."
          } else {
            ", and {@refused.size.with_noun("line", "lines")} refused."
          }
        } else {
          <span class="muted">"A verb that you already have is never altered."</span>
        }
      </p>
      if not @refused.is_empty() {
        <ul class="refused" tabindex="0" aria-label="Refused lines">
          for line in @refused {
            <li>"Line {line.number}, " <i lang="es">{line.text}</i> ": {line.refusal.reason()}"</li>
          }
        </ul>
      }
      <footer>
        <button type="button" on.click={on.close()}>"Close"</button>
        <button class="primary" disabled={@pasted.is_blank()}>"Add these verbs"</button>
      </footer>
    </form>
  </dialog.Dialog>
}
