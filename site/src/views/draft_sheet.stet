// The draft, with a tint behind each word that addresses the reader.
import ../editor
import ../mix { usage }
import ../reading/pieces { Piece }
import ./mix_report { MixReport, tint }

pub view DraftSheet() {
  <section class="sheet" aria-labelledby="draft-title">
    <header>
      <h2 id="draft-title">"Your draft"</h2>
    </header>
    // A textarea can't tint its words, so it lies on top of a copy of them that can.
    <div class="layers">
      <div class="writing tints" aria-hidden="true">
        for index, word in editor.words key index { <Tint piece={word.piece}/> }
        "\n"
      </div>
      <textarea
        id="draft"
        class="writing"
        lang="es"
        spellcheck="false"
        aria-label="Draft"
        placeholder="Escribí, escribe o escriba acá…"
        value={editor.text}
        on.input={editor.write(value)}
      ></textarea>
    </div>
    <MixReport/>
  </section>
}

view Tint(piece: Piece) {
  if usage(piece, editor.answers) is some(used) {
    <mark
      data-address={tint(used.addresses)}
      class.uncertain={not used.is_certain}
      class.stray={used.strays_from(editor.prevailing)}
    >
      {piece.span.text}
    </mark>
  } else if piece.span.kind is :quotation | :code {
    <span class="verbatim">{piece.span.text}</span>
  } else {
    {piece.span.text}
  }
}
