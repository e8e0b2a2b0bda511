ul { display: grid; gap: 0.5rem; margin: 1rem 0; padding: 0; outline: 0; list-style: none }
li { display: grid; grid-template-columns: minmax(0, 1fr) 6.5rem auto; gap: 0.5rem; margin: 0 }
footer { display: flex; justify-content: space-between; gap: 0.5rem }
