.controls { display: flex; flex-wrap: wrap; align-items: center; gap: 0.6rem 1.25rem; padding: 0.9rem 1.4rem }
label { display: flex; align-items: center; gap: 0.5rem; margin: 0 }
select { width: auto }

.rows { --background: var(--paper); padding: 0 1.4rem 1.4rem }
.rows :global(td.spanish) { font-family: var(--serif); font-size: 1.1rem }
.rows :global(.said-to-vos) { color: var(--vos-ink) }
.rows :global(.said-to-tu) { color: var(--tu-ink) }
.rows :global(.said-to-usted) { color: var(--usted-ink) }
