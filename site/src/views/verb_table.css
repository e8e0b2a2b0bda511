.controls { display: flex; flex-wrap: wrap; align-items: center; gap: 0.6rem 1.25rem; padding: 0.9rem 1.4rem }
label { display: flex; align-items: center; gap: 0.5rem; margin: 0 }
select { width: auto }

.rows { --background: var(--paper); padding: 0 1.4rem 1.4rem; outline: 0 }

.actions { display: flex; justify-content: end; gap: 0.4rem }
.actions button { flex: none; margin-inline: 0 }
