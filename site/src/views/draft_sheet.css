.layers { position: relative; flex: 1; min-height: 15rem }
.tints { color: transparent }

textarea {
  position: absolute;
  inset: 0;
  width: 100%;
  height: 100%;
  max-height: none;
  border: 0;
  border-radius: 0;
  outline: 0;
  background: none;
  box-shadow: none;
  overflow: hidden;
  resize: none;
  field-sizing: fixed;
}

.sheet:has(textarea:focus) { border-color: var(--muted-foreground) }

/* The negative margin gives back the padding, so that the tint stays under its word. */
mark, .verbatim {
  margin-inline: -2px;
  padding: 2px;
  border-radius: 0.25em;
  background: var(--tint);
  color: transparent;
}

.verbatim { background: var(--verbatim-tint) }
mark.uncertain { background: none; border-bottom: 2px dotted var(--ink); border-radius: 0 }
mark.stray { text-decoration: underline wavy var(--stray) 1.5px; text-underline-offset: 0.3em }
