.tools { display: grid; grid-template-columns: minmax(0, 1fr); gap: 1.25rem }
.tools > * + * { gap: .6rem; padding-top: 1.25rem; border-top: 1px solid var(--border) }
.tools :global(input) { width: 100% }
.exempt { min-width: 0 }
.member-text { overflow-y: clip } /* A name's stacked accents stay off the controls around it. */
h3 { margin: 0 }
