.clients { display: flex; flex-wrap: wrap; align-items: center; gap: 0.6rem }
.prompt { margin-right: 0.5rem; font: italic 1.2rem var(--serif) }

.client {
  display: grid;
  align-self: stretch;
  align-content: start;
  justify-content: start;
  gap: 0;
  width: auto;
  min-width: 10rem;
  max-width: 16rem;
  padding: 0.5rem 1rem;
  border: 1.5px solid var(--border);
  border-radius: 12px;
  background: var(--paper);
  text-align: start;
  transition: background 0.15s, border-color 0.15s;

  b { overflow: hidden; font-weight: 600; text-overflow: ellipsis; white-space: nowrap }
  span { color: var(--ink); font-family: var(--serif); font-size: 1rem }
  i { font-weight: 700 }
  small { color: var(--muted-foreground); font-size: 0.8rem }
}

.client:hover { border-color: var(--ink) }
.client[aria-pressed="true"] { border-color: var(--ink); background: var(--tint) }

@media (max-width: 46rem) {
  .prompt { flex-basis: 100% }
  .client { flex: 1 1 6rem; min-width: 0; padding-inline: 0.6rem; font-size: 0.8rem }
  .client b { white-space: normal }
  .client span { font-size: 0.85rem }
}
