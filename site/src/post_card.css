.post {
  display: grid;
  grid-template-columns: auto minmax(0, 1fr);
  align-items: center;
  gap: .25rem .75rem;
  padding: 1rem .5rem;
  border-bottom: 1px solid var(--border);
  outline: none;
}

header { display: flex; flex-wrap: wrap; align-items: center; gap: 0 .5rem }
.when { color: var(--muted-foreground); font-size: .85rem; text-decoration: none }
.when :global(time) { pointer-events: none } /* Its title would be a second tooltip. */
.words { grid-column: 2; display: grid; grid-template-columns: minmax(0, 1fr); gap: .6rem; font-size: 1rem; line-height: 1.55; white-space: pre-wrap }
.words > :global(*) { margin: 0 }
.words :global(blockquote) { padding-inline-start: .75rem; border-inline-start: 3px solid var(--accent) }
.gone { color: var(--muted-foreground); font-style: italic }
.actions { display: flex; align-items: center; margin-inline-start: auto }
.actions button { color: var(--muted-foreground) }
.post :global(.excerpt) { grid-column: 2 }
