.house-rules { --gap: .6rem; grid-template-columns: minmax(0, 1fr); font-size: .9rem }

.log {
  display: grid;
  gap: .5rem;
  max-height: 16rem;
  margin: 0;
  padding: .75rem 0 0;
  border-top: 1px solid var(--border);
  overflow: hidden auto;
  font-size: .8rem;
}

li { display: grid; grid-template-columns: minmax(0, 1fr); margin: 0 }
li :global(time) { color: var(--muted-foreground) }
