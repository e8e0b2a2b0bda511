import ./spans { scan }

// Which of the four questions say yes at the ^.
fn answers_at(marked: Str) -> Text {
  spans = scan(marked.replace("^", ""))
  start = marked.find('^') else panic("it needs a ^")
  boundary = Boundary(spans, spans.partition_point(span => span.start < start))
  [
    ("clause", boundary.breaks_clause()),
    ("sentence", boundary.ends_sentence()),
    ("capital", boundary.expects_capital()),
    ("period", boundary.calls_for_period()),
  ]
    .filter(answer => answer.1)
    .map(answer => Text(answer.0))
    .join(" ")
}

test "each kind of boundary is drawn in its own places" {
  for (marked, expected) in [
    ("Hola, ^ana", ""),
    ("Hola, ^Ana", "period"),
    ("Hola: ^Ana", "capital period"),
    ("Hola. ^Ana", "sentence capital period"),
    ("Hola!) ^2", "sentence capital"),
    ("Hola... ^ana", "capital"),
    ("Sra. ^Paz", "capital period"),
    ("Ud. ^¿Sí?", "capital period"),
    ("Hola\n^ana", "capital"),
    ("Hola\n^Ana", "clause sentence capital period"),
    ("Sra.\n^Paz", "clause capital period"),
    ("Hola\n\n^ana", "clause sentence capital period"),
  ] {
    expect (marked, answers_at(marked)) == (marked, Text(expected))
  }
}
