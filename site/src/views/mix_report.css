footer {
  display: grid;
  gap: 0.7rem;
  padding: 1rem 1.4rem 1.1rem;
  border-top: 1px solid var(--border);
  font-size: 0.9rem;
}

.verdict { display: flex; margin: 0; align-items: center; gap: 0.5rem; font-size: 1rem; font-weight: 600 }
.verdict.mixed { color: var(--stray) }

ul { display: flex; flex-wrap: wrap; gap: 0.4rem 1.1rem; margin: 0; padding: 0; list-style: none }
li { margin: 0; color: var(--muted-foreground) }
b { color: var(--foreground) }

.strays { max-height: 6rem; overflow-y: auto; padding-block: 2px }
.strays .tinted { font-family: var(--serif); font-size: 1.05rem }

.meter { display: flex; gap: 2px; height: 0.6rem; border-radius: 1rem; overflow: hidden }
.meter:empty { background: var(--muted) }
.meter span { background: var(--tint); transition: flex-grow 0.25s }

.meter [data-address="vos tu"] {
  background: repeating-linear-gradient(115deg, var(--vos-tint) 0 6px, var(--tu-tint) 6px 12px);
}

.legend li::before {
  content: "";
  display: inline-block;
  width: 1.1em;
  height: 0.8em;
  margin-right: 0.4em;
  border-radius: 0.2em;
  background: var(--tint);
}

.legend .uncertain::before { border-bottom: 2px dotted; border-radius: 0 }
