h2, p { margin: 0 }
.fields { display: grid; grid-template-columns: minmax(0, 3fr) minmax(0, 2fr); gap: 0.75rem }
.fields label { margin: 0 }
