/* It stays in view while a long message scrolls behind it. */
aside {
  position: sticky;
  bottom: 0;
  display: grid;
  align-content: start;
  gap: 0.55rem;
  max-height: 50dvh;
  padding: 0.9rem 1.4rem 1.1rem;
  border-top: 1px solid var(--border);
  border-radius: 0 0 13px 13px;
  outline: 0;
  background: color-mix(in oklab, var(--desk) 45%, var(--paper));
  overflow-y: auto;
}

p { margin: 0 }
header { display: flex; align-items: center; justify-content: space-between; gap: 1rem; margin: 0 }

.snippet { min-width: 0; color: var(--muted-foreground); font: 1.1rem / 1.4 var(--serif); overflow-wrap: anywhere }
.snippet b { color: var(--foreground) }

.count {
  flex: none;
  padding: 0.15rem 0.65rem;
  border-radius: 1rem;
  background: var(--foreground);
  color: var(--paper);
  font-size: 0.8rem;
  font-weight: 600;
}

.why, .note { color: var(--muted-foreground); font-size: 0.9rem }
.note i { color: var(--foreground); font: italic 1.05rem var(--serif) }
.done { display: flex; align-items: center; gap: 0.5rem; font-size: 1rem; font-weight: 600 }

.offers { display: flex; flex-wrap: wrap; gap: 0.4rem }
.offers button { max-width: 100%; height: auto; white-space: normal; overflow-wrap: anywhere }

.choices { display: flex; flex-wrap: wrap; gap: 0.5rem }

.choice {
  display: grid;
  flex: 1 1 7rem;
  justify-content: start;
  gap: 0;
  align-content: start;
  width: auto;
  padding: 0.45rem 0.8rem;
  border: 1.5px solid var(--border);
  border-radius: 10px;
  background: var(--paper);
  text-align: start;

  b { color: var(--ink); font: 700 1.15rem / 1.3 var(--serif) }
  small { color: var(--muted-foreground); font-size: 0.8rem; line-height: 1.3 }
}

.choice.leave { --ink: var(--foreground); --tint: var(--muted) }
.choice:hover { border-color: var(--ink) }
.choice[aria-pressed="true"] { border-color: var(--ink); background: var(--tint) }

.forms {
  display: flex;
  flex-wrap: wrap;
  gap: 0.25rem 1.5rem;
  margin: 0;

  div { display: flex; align-items: baseline; gap: 0.45rem }
  dt { margin: 0; color: var(--muted-foreground); font-size: 0.8rem }
  dd { margin: 0; color: var(--ink); font: 700 1.15rem var(--serif) }
}
