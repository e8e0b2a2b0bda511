import ../helpers { unasked }
import ./prose { as_prose }

fn found(message: Str, kind: Kind) -> List<Text> {
  scan(message).filter(span => span.kind == kind).map(span => span.text)
}

test "words are cut at punctuation, and keep their accents" {
  expect found("¿Podés? Sí...avisá, *ya* _mismo_", :word) == ["Podés", "Sí", "avisá", "ya", "mismo"]
  expect found("avisa\u{301} ya", :word) == ["avisa\u{301}", "ya"]
  expect found("con vos, con Ud. o con voseo", :word) == ["con vos", "con Ud.", "o", "con", "voseo"]
}

test "every kind of quotation mark makes a quotation" {
  expect found(`a "b" c «d» e “f” g 'h i' j ‘k’`, :quotation)
    == [`"b"`, "«d»", "“f”", "'h i'", "‘k’"]
  expect found("> ¿Podés?\nSí", :quotation) == ["> ¿Podés?"]
}

test "a quotation in typed angles or other marks stays as typed" {
  message = each("<<avisame si podés venir>>", "‹si podés›", "„si podés“", "”si podés”")
  expect unasked("Leí {message}, avisame", :usted) == "Leí {message}, avíseme"
}

test "a quotation may hold another, or run over paragraphs" {
  expect found("«a «b» c» d", :quotation) == ["«a «b» c»"]
  expect found(`"a "b" c" d`, :quotation) == [`"a "b" c"`]
  expect found("«a\n\n»b» c", :quotation) == ["«a\n\n»b»"]
}

test "a quotation that's never closed ends with its paragraph, and doesn't upset the next" {
  expect found("\"a\nb\n\nc \"d\" e", :quotation) == ["\"a\nb", "\"d\""]
}

test "inches and apostrophes aren't quotations" {
  expect found(`un monitor de 27" pa' vos, de los '90`, :quotation).is_empty()
}

test "a shift or an arrow that's never closed isn't a quotation" {
  expect found(each("a << 2 y vos\n\nb >> 1", "‹ Volver y vos"), :quotation).is_empty()
}

test "code is found between backticks or fences" {
  expect found("a `b c` d ``e ` f`` g", :code) == ["`b c`", "``e ` f``"]
  expect found("a\n```js\nb\n\nc\n```\nd", :code) == ["```js\nb\n\nc\n```"]
  expect found("a\n~~~\nb\n~~~\nd", :code) == ["~~~\nb\n~~~"]
  expect found("a\n```\nb\n\nc", :code) == ["```\nb\n\nc"]
}

test "lines that are plainly code are found" {
  expect found("a\n\n    tu b\n\tc\nd", :code) == ["    tu b\n\tc"]
  expect found("$ git te\nlet tu = 1\nif (vos) \{\nhola", :code)
    == ["$ git te", "let tu = 1", "if (vos) \{"]
  expect found("a\n\n    - avisame", :code).is_empty()
}

test "addresses and identifiers are code" {
  name = each(
    "https://x.ar/tu?te=1",
    "vos@coop.ar",
    "/tu/casa",
    "tu_cuenta",
    "tuCuenta",
    "tu.cuenta",
    "tu-cuenta",
    "avisame()",
    "--avisame",
    "@vos",
    "#avisame",
    "<tu>",
    "$tu",
    "tu::te",
    "tu[0]",
    "tu=1",
    "tu\\casa",
    "\\vos",
  )
  expect found("Mirá {name}, dale.", :code) == [name]
}

test "any text is cut into spans that follow one another" (message: Text) {
  var start = 0
  for span in scan(message) {
    expect span.start == start and not span.text.is_empty()
    start += span.text.size
  }

  expect start == message.size
}

test "a block isn't cut short by what its lines look like" {
  block = each(
    "```\{r}\nvos\n```",
    "```\nsplit(\"```\")\nvos\n```",
    "~~~~~~\nvos\n~~~~~~",
    "~~~\n  ^~~~~\nvos\n~~~",
    "    x = 1\n    vos",
    "    > x\n    vos",
    "    /*\n    * x\n    vos",
  )
  expect found("a\n\n{block}\nb", :code) == [block]
}

test "backticks close a block just if they start or end their line" {
  fence = each("```", "````")
  language = each("", " ", "\r", "js", " sh ", "c++", "objective-c", "\{r}")
  for lead_in in ["", "a\n", "a: "] {
    // A line that ends in a brace is a statement from its start.
    prose = if lead_in == "a: " and language.ends_with("}") { "" } else { lead_in }
    for left in ["", "  ", "grep -c ", "x", "\"", "# ", "` ", "é"] {
      for right in ["", " \r", " notas", "x", "\"", ".", " `"] {
        opened = "{lead_in}{fence}{language}\nvos\n{left}{fence}"
        if left.is_blank() or right.is_blank() {
          expect found("{opened}{right}\nb", :code)[0] == opened.trim_prefix(prose)
          continue
        }

        for more in ["", "`", fence, " x {fence}"] {
          message = "{opened}{more}{right}\nvos\n{fence}"
          expect found("{message}\nb", :code) == [message.trim_prefix(prose)]
        }
      }
    }
  }
}

test "backticks in the middle of a line don't close a block" {
  block = "```\ngrep -c ``` notas.md\ngit commit -m avisame\n```"
  expect unasked("Corré esto:\n{block}\nY avisame si podés.", :usted)
    == "Corra esto:\n{block}\nY avíseme si puede."
}

test "a fence at the end of a line closes its block" {
  block = "```\ngit commit -m avisame```"
  expect unasked("{block}\nY avisame.", :usted) == "{block}\nY avíseme."
}

test "backticks that have code on their first line close in the middle of any line" {
  inline = each("```vos```", "```git add\nvos```", "```f(x);\nvos```", "``\nvos``")
  expect found("a {inline} b", :word).last() == some("b")
}

test "the blank line before an indented block may have spaces" {
  expect found("a\n \n    vos", :code) == ["    vos"]
  expect found("a\n    vos", :code).is_empty()
}

test "a quotation isn't cut short by a mark inside it" {
  quotation = each(
    `“dijo ("vos") y vos”`,
    `"dijo ("vos") y vos"`,
    `"dijo:"vos" y vos"`,
    `"dijo "...vos" y vos"`,
    `"dijo ("¿vos?") y vos"`,
    `“mide 27" y vos”`,
    "‘dijo ‘vos’ y vos’",
    "'dijo '¿vos?' y vos'",
    "'los '90 y vos'",
    `“cerrada con recta"`,
    "«Ajustes › tu cuenta»",
  )
  expect found("a {quotation} b", :quotation) == [quotation]
}

test "a quotation or a fence that opens on a line of code is kept to its end" {
  message = each(
    "«mirá (el anexo);\nvos» b",
    "\"x = 1 y\nvos\" b",
    "```if (x) \{\nvos\n``` b",
    "\tdijo «a\nvos» b",
    "> dijo «a\nvos» b",
  )
  expect found(message, :word) == ["b"]
}

test "an apostrophe above doesn't break into a quotation, a quoted line or code" {
  verbatim = each("«pa' vos»", "> pa' vos", "x = f(y)' + vos", "```\nf(y)'\nvos\n```")
  expect found("los '90\n{verbatim}\nb", :word) == ["los", "b"]
}

test "con joins a vos on the next line, but not in another paragraph or in code" {
  expect found("con\nvos", :word) == ["con\nvos"]
  expect found("con\n\nvos", :word) == ["con", "vos"]
  expect found(each("con\nvos = 1", "con\n\n    vos", "con vos()"), :word) == ["con"]
}

test "each sign of a statement is enough by itself" {
  line = each("$ dale vos", "// dale vos", "si vos \{", "dale vos }", "dale (vos);", "vos = 1")
  expect found("a\n{line}\nb", :code) == [line]
}

test "a quoted line may be indented a little, and an indented list is still prose" {
  expect found("a\n  > vos", :quotation) == ["  > vos"]
  expect found("a\n\n    * vos", :code).is_empty()
}

test "a backtick or an apostrophe doesn't pair with one in another paragraph or word" {
  expect found("`a\n\nb `c`", :code) == ["`a", "`c`"]
  expect found(each("los '90\n\npa' vos", "pa' vos y pa' mí"), :quotation).is_empty()
}

// The tests from here on build messages out of parts. "Vos" is only ever put in quotations and
// code, and "fuera" only outside them.
table Wrapping   | opening: Str | closing: Str | is_code: Bool | holds_lines: Bool {
  angles         | "«"          | "»"          | false         | true
  curly          | "“"          | "”"          | false         | true
  straight       | "\""         | "\""         | false         | true
  single         | "'"          | "'"          | false         | true
  curly_single   | "‘"          | "’"          | false         | true
  typed_angles   | "<<"         | ">>"         | false         | true
  single_angles  | "‹"          | "›"          | false         | true
  low            | "„"          | "“"          | false         | true
  curly_closers  | "”"          | "”"          | false         | true
  backtick       | "`"          | "`"          | true          | true
  backtick_fence | "```"        | "```"        | true          | true
  fence_block    | "\n```js\n"  | "\n```\n"    | true          | true
  tilde_block    | "\n~~~\n"    | "\n~~~\n"    | true          | true
  quoted_line    | "\n> "       | "\n"         | false         | false
  indented       | "\n\n    "   | "\n"         | true          | false
  command_line   | "\n$ "       | "\n"         | true          | false
  assignment     | "\nlet x = " | "\n"         | true          | false
}

table Filling   | text: Str {
  word          | "vos"
  phrase        | "con vos"
  question      | "¿vos?"
  number        | "vos 27"
  dots          | "...vos"
  emoji         | "🙂 vos"
  call          | "f(vos);"
  address       | "vos@coop.ar"
  angles        | "«vos»"
  curly         | "“vos”"
  straight      | "\"vos\""
  bracketed     | "(\"vos\")"
  single        | "'vos'"
  typed_angles  | "<<vos>>"
  single_angles | "‹vos›"
  low           | "„vos“"
  backticks     | "`vos`"
  next_line     | "vos\nvos"
  statement     | "vos;\nx = vos \{\nvos"
  reply         | "vos\n> vos\nvos"
}

table Neighbors | before: Str  | after: Str {
  spaces        | "fuera "     | " fuera"
  brackets      | "fuera ("    | ") fuera"
  punctuation   | "fuera: ¿"   | "?, fuera"
  emphasis      | "fuera *"    | "* fuera"
  con           | "fuera con " | ". fuera"
  lines         | "fuera\n"    | "\nfuera"
  paragraphs    | "fuera\n\n"  | "\n\nfuera"
}

data Part { wrapping: Wrapping, fillings: List<Filling>, neighbors: Neighbors }

fn Part.inside(self) -> Text {
  texts = @fillings.map(filling => filling.text).filter(text => {
    breaks_out = (text.has('\n') and not @wrapping.holds_lines)
      or (text.has('`') and @wrapping.opening.starts_with("`"))
    not breaks_out
  })

  if texts.is_empty() { return "vos" }

  // One word after a fence is a language's name, and opens a block that can't close in mid-line.
  opens_block = @wrapping == :backtick_fence and texts[0].starts_with("vos\n")
  "{if opens_block { "vos " } else { "" }}{texts.join(" ")}"
}

fn Part.text(self) -> Text {
  "{@neighbors.before}{@wrapping.opening}{@inside()}{@wrapping.closing}{@neighbors.after}"
}

fn expect_only_own_words(parts: [Part]) {
  message = parts.map(part => part.text()).join(" ")
  words = found(message, :word).filter(word => word != "con")
  expect (message, words.filter(word => word != "fuera")) == (message, [])

  // The writer's own words are still read, unless a line of theirs has come to look like code.
  if not parts.any(part => part.fillings.any(filling => filling is :statement | :reply | :call)) {
    expect (message, words.size) == (message, 2 * parts.size)
  }
}

test "every kind of quotation and code keeps any two things that are put in it" {
  wrapping = each(Wrapping.all)
  for neighbors in Neighbors.all {
    for first in Filling.all {
      for second in Filling.all {
        expect_only_own_words([Part { wrapping, fillings: [first, second], neighbors }])
      }
    }
  }
}

test "quotations and code are found in any number and order" (parts: List<Part>) {
  expect_only_own_words(parts)
}

const scraps: List<Text> = [
  "vos",
  "con",
  "Ud.",
  "é",
  "2",
  "🙂",
  " ",
  "\n",
  "\n\n",
  "\n> ",
  "\n\n    ",
  "\n~~~",
  " = ",
  ");",
  "«",
  "»",
  "“",
  "”",
  "\"",
  "'",
  "‘",
  "’",
  "`",
  "```",
  "<<",
  ">>",
  "‹",
  "›",
  "„",
  "/",
  "\r",
  "\u{a0}",
]

test "any jumble of marks is cut up, with no word left on a quoted line" (picks: List<u8>) {
  message = picks.map(pick => scraps[Int(pick) % scraps.size]).join("")
  spans = scan(message)
  expect spans.map(span => span.text).join("") == message
  for span in (spans + as_prose(spans)).filter(it => it.kind == :word) {
    expect not message[..span.start].split_text("\n").reversed()[0].starts_with(">")
  }

  // Cutting its guesses again moves nothing, and finds only words that were typed.
  var start = 0
  for span in as_prose(spans) {
    expect span.start == start and not span.text.is_empty()
    expect span.kind == :gap or span.text == message[start..span.end()]
    start = span.end()
  }

  expect start == message.size
}
