main {
  display: grid;
  grid-template-columns: minmax(0, 1fr);
  align-content: start;
  gap: 1rem 2rem;
  width: 100%;
  max-width: 73rem;
  margin-inline: auto;
  padding: 1.75rem 1rem 3rem;
}

header { display: flex; flex-wrap: wrap; align-items: start; justify-content: space-between; gap: .75rem }
hgroup { flex: 1 1 20rem }
.conversation { display: flex; flex-direction: column; gap: 1rem; min-width: 0 }
aside { display: grid; grid-template-columns: minmax(0, 1fr); align-content: start; gap: 1rem }
aside :global(h2) { font-size: 1.05rem }
aside :global(.card) { padding: 1rem }

.pinned { margin-bottom: -1rem; padding-block: .5rem .75rem; border-bottom: 1px solid var(--border); background: var(--background) }

/* Where there's room, the strip stays under the top bar while the posts scroll past. */
@media (height >= 36rem) {
  .pinned { position: sticky; top: var(--top-bar); z-index: 2 }
}

@media (width >= 60rem) {
  main { grid-template-columns: minmax(0, 1fr) 20rem }
  header { grid-column: 1 / -1 }

  aside {
    position: sticky;
    top: calc(var(--top-bar) + .75rem);
    align-self: start;
    max-height: calc(100dvh - var(--top-bar) - 1.5rem);
    overflow-y: auto;
  }
}
