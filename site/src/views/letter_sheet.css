.address { color: var(--ink) }
.letter, .blank { flex: 1 }
.body { display: flex; flex: 1; flex-direction: column }
.blank { color: var(--muted-foreground); font-style: italic }

.word, .verbatim {
  margin-inline: -2px;
  padding: 2px;
  border-radius: 0.25em;
}

.word, .unlisted { cursor: pointer }
.word:hover, .word[aria-current="true"] { box-shadow: 0 0 0 2px var(--ink) }
.word.question[aria-current="true"] { border-color: transparent }

.changed { background: var(--tint); color: var(--ink) }
.kept { color: var(--ink) }
.verbatim { background: var(--verbatim-tint) }
.faint { text-decoration: underline dotted var(--muted-foreground) 1px; text-underline-offset: 0.25em }
.unlisted { text-decoration: underline wavy var(--muted-foreground) 1px; text-underline-offset: 0.25em }

.question {
  margin-inline: 2px;
  padding: 1px 0.25em;
  border: 1.5px dashed var(--foreground);
  white-space: nowrap;
}

.question::after {
  content: "?" / "";
  display: inline-grid;
  place-items: center;
  width: 1.35em;
  height: 1.35em;
  margin-left: 0.3em;
  border-radius: 50%;
  background: var(--foreground);
  color: var(--paper);
  font: 700 0.62em / 1 var(--font-sans);
  vertical-align: 0.25em;
}
