@import "stet/look";

@palette { color: #8a5a2b; gray: warm; buttons: ink }

:root {
  --radius: 10px;
  --serif: "Iowan Old Style", Charter, Georgia, "Liberation Serif", serif;
  --font-size: 15px;
  --desk: light-dark(#f5f0e6, #171512);
  --paper: light-dark(#fffefb, #23201c);

  /* Argentina's sky blue, Mexico's pink, and the gold of a seal. */
  --vos-ink: light-dark(#0f62a3, #8cc8f7);
  --vos-tint: light-dark(#cde7fb, #1c4463);
  --tu-ink: light-dark(#b3135f, #ff9cc9);
  --tu-tint: light-dark(#fdd5e7, #66233f);
  --usted-ink: light-dark(#825400, #f3c969);
  --usted-tint: light-dark(#fae5ab, #574312);
  --verbatim-tint: light-dark(#eeebe4, #38342e);
  --stray: light-dark(#d21f1f, #ff7b6e);
}

h1, h2 { font-family: var(--serif) }
html, body { background: var(--desk) }

/* Anything that names an address takes its colors from here. */
[data-address="vos"] { --ink: var(--vos-ink); --tint: var(--vos-tint) }
[data-address="tu"] { --ink: var(--tu-ink); --tint: var(--tu-tint) }
[data-address="usted"] { --ink: var(--usted-ink); --tint: var(--usted-tint) }

[data-address="vos tu"] {
  --ink: var(--foreground);
  --tint: linear-gradient(105deg, var(--vos-tint) 50%, var(--tu-tint) 50%);
}

.tinted {
  padding: 0.05em 0.4em;
  border-radius: 0.3em;
  background: var(--tint);
  color: var(--ink);
  font-weight: 600;
}

.conjugations {
  td.spanish { font-family: var(--serif); font-size: 1.1rem }
  .said-to-vos { color: var(--vos-ink) }
  .said-to-tu { color: var(--tu-ink) }
  .said-to-usted { color: var(--usted-ink) }
}

.page {
  display: grid;
  grid-template-columns: minmax(0, 1fr);
  gap: 1.5rem;
  max-width: 78rem;
  margin-inline: auto;
  padding: clamp(1rem, 3vw, 1.75rem) clamp(0.75rem, 3vw, 2rem) 3rem;
}

.masthead {
  display: flex;
  flex-wrap: wrap;
  align-items: baseline;
  gap: 0.25rem 1.5rem;
  margin: 0;

  h1 { margin: 0; font-size: clamp(1.9rem, 5vw, 2.6rem); font-weight: 400; letter-spacing: -0.02em }
  h1 span { color: var(--ink); font-style: italic; font-weight: 700 }
  p { margin: 0; color: var(--muted-foreground) }
}

.sheets { display: grid; grid-template-columns: repeat(2, minmax(0, 1fr)); gap: 1.25rem 1.5rem }
.sheets > .clients { grid-column: 1 / -1 }

/* In one column, the clients go between the draft and what it becomes. */
@media (max-width: 56rem) {
  .sheets { grid-template-columns: minmax(0, 1fr) }
  .sheets > .clients { grid-row: 2 }
}

.sheet {
  display: flex;
  flex-direction: column;
  min-width: 0;
  border: 1px solid var(--border);
  border-radius: 14px;
  background: var(--paper);
  box-shadow: 0 10px 30px -18px rgb(60 40 10 / 0.35);

  > header {
    display: flex;
    align-items: center;
    gap: 0.4rem;
    min-height: 3.6rem;
    margin: 0;
    padding: 0.5rem 0.9rem 0.5rem 1.4rem;
    border-bottom: 1px solid var(--border);
  }

  > header h2 { flex: 1; min-width: 0; margin: 0; font-size: 1.25rem; overflow-wrap: anywhere }
}

/* The draft, its tints and the converted message have to break their lines in the same places. */
.writing {
  margin: 0;
  padding: 1.1rem 1.4rem;
  font: 1.15rem / 1.7 var(--serif);
  font-kerning: none;
  font-variant-ligatures: none;
  letter-spacing: normal;
  word-spacing: 0.1em;
  white-space: pre-wrap;
  overflow-wrap: anywhere;
  tab-size: 4;
}
