li { position: relative; display: flex; flex-wrap: wrap; align-items: center; gap: .6rem 1.5rem; margin: 0; padding: 1rem 1.25rem }
li:hover { border-color: var(--input) }

.about { flex: 1 1 22rem; display: grid; gap: .2rem; grid-template-columns: minmax(0, 1fr); min-width: 0 }
.title { display: flex; flex-wrap: wrap; align-items: center; gap: .25rem .6rem }
.latest { color: var(--muted-foreground); font-size: .85rem }

h2 { margin: 0; font-family: var(--font-heading); font-size: 1.3rem }
a { color: inherit; text-decoration: none }

/* The title's link covers its whole row. */
a::after { content: ""; position: absolute; inset: 0 }
