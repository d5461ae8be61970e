.house-rules { --gap: .6rem; font-size: .9rem; overflow-wrap: anywhere }

.log {
  display: grid;
  gap: .5rem;
  max-height: 16rem;
  margin: 0;
  padding: .75rem 0 0;
  border-top: 1px solid var(--border);
  overflow-y: auto;
  font-size: .8rem;
}

li { display: grid; margin: 0 }
li :global(time) { color: var(--muted-foreground) }
