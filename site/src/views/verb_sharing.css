.sharing { display: flex; flex-wrap: wrap; gap: 0.25rem; margin-inline-start: auto }

h2, p { margin: 0 }
textarea { min-height: 7rem; max-height: 30dvh }

.refused { max-height: 25dvh; margin: 0; padding: 0; list-style: none; overflow-y: auto; overflow-wrap: anywhere }
.refused li { margin: 0 0 0.35rem; color: var(--muted-foreground); font-size: 0.9rem }
.refused i { color: var(--foreground); font: italic 1.05rem var(--serif) }
