.wide { width: 35rem }
ul { display: grid; gap: 0.5rem; margin: 1rem 0; padding: 0; outline: 0; list-style: none }
li { display: grid; grid-template-columns: minmax(0, 1fr) 6.5rem 7.5rem auto; gap: 0.5rem; margin: 0 }
li > button { grid-column: -2 }
footer { display: flex; justify-content: space-between; gap: 0.5rem }

/* On a phone, the name has a line to itself. */
@media (max-width: 34rem) {
  ul { gap: 1rem }
  li { grid-template-columns: minmax(0, 1fr) minmax(0, 1fr) auto }
  li > input { grid-column: 1 / -1 }
}
