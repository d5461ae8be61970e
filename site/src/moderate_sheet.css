.tools { display: grid; grid-template-columns: minmax(0, 1fr); gap: 1.25rem }
.tools > * + * { gap: .6rem; padding-top: 1.25rem; border-top: 1px solid var(--border) }
.tools :global(input) { width: 100% }
.exempt, .preview { min-width: 0; overflow-wrap: anywhere }
.exempt strong, .preview { overflow: hidden }
h3 { margin: 0 }
