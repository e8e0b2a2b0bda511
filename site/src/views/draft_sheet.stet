// The draft, with a tint behind each word that addresses the reader.
import widgets/dialog
import widgets/menus
import ../editor
import ../mix { usage }
import ../reading/pieces { Piece }
import ../samples { Sample }
import ./mix_report { MixReport, tint }

action replace_draft(fresh: Text) {
  skip if running

  if editor.has_own_writing {
    is_sure = await dialog.confirm(
      "Discard your draft?",
      detail: "Its text and your answers will be lost.",
      accept: "Discard",
      is_destructive: true,
    )
    if not is_sure { return }
  }

  editor.start_over(fresh)
  if fresh.is_empty() { Window.focus("draft") }
}

pub view DraftSheet() {
  <section class="sheet" aria-labelledby="draft-title">
    <header>
      <h2 id="draft-title">"Your draft"</h2>
      <menus.Menu class="ghost">
        view label() { "Examples" }
        for sample in Sample.all {
          <menus.MenuItem on.click={replace_draft(sample.text)}>{sample.title}</menus.MenuItem>
        }
      </menus.Menu>
      <button class="ghost" disabled={editor.text.is_empty()} on.click={replace_draft("")}>
        "Clear"
      </button>
    </header>
    // A textarea can't tint its words, so it lies on top of a copy of them that can.
    <div class="layers">
      <div class="writing tints" aria-hidden="true">
        for index, word in editor.words key index { <Tint piece={word.piece}/> }
        "\n"
      </div>
      <textarea
        id="draft"
        class="writing"
        lang="es"
        spellcheck="false"
        aria-label="Draft"
        placeholder="Escribí, escribe o escriba acá…"
        value={editor.text}
        on.input={editor.write(value, event.selection?.1 else value.size)}
      ></textarea>
    </div>
    <MixReport/>
  </section>
}

view Tint(piece: Piece) {
  if usage(piece, editor.answers) is some(used) {
    <mark
      data-address={tint(used.addresses)}
      class.uncertain={not used.is_certain}
      class.stray={used.strays_from(editor.prevailing)}
    >
      {piece.span.text}
    </mark>
  } else if piece.span.kind is :quotation | :code {
    <span class="verbatim">{piece.span.text}</span>
  } else {
    {piece.span.text}
  }
}
