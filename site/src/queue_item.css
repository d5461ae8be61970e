.item { grid-template-columns: minmax(0, 1fr) }
h2 { font-size: 1.1rem }
hgroup p { font-size: .85rem }

.words { display: grid; grid-template-columns: minmax(0, 1fr); gap: .6rem; padding: .75rem; border-radius: 8px; background: var(--secondary); white-space: pre-wrap }
.words > :global(*) { margin: 0 }
.words :global(blockquote) { padding-inline-start: .75rem; border-inline-start: 3px solid var(--input) }
.reasons { display: grid; grid-template-columns: minmax(0, 1fr); gap: .4rem; margin: 0; padding: 0; list-style: none }
.others { display: block }
.others span { white-space: nowrap }
.tiles { display: grid; gap: .4rem; padding-bottom: .35rem }
