.voices { display: grid; gap: .85rem; margin: 0; padding: 0; list-style: none }
li { display: grid; grid-template-columns: auto minmax(0, 1fr); align-items: center; gap: .25rem .6rem; margin: 0 }
li :global(.avatar) { grid-row: span 2 }

.figures { display: flex; align-items: center; gap: .4rem; font-size: .9rem }
.name { overflow: hidden; text-overflow: ellipsis; white-space: nowrap; font-weight: 500 }
.badge { flex: none }
.count { margin-inline-start: auto; color: var(--muted-foreground); font-size: .8rem; white-space: nowrap }

/* The bar is ten posts long, with a tick at the share. */
.meter { position: relative; height: 6px; border-radius: 3px; background: var(--secondary) }
.fill { height: 100%; border-radius: inherit; background: var(--voice); transition: width .3s }
.limit { position: absolute; inset-block: -2px; border-inline-end: 2px solid var(--muted-foreground) }
