p { color: var(--muted-foreground); font-size: .9rem }
p strong { color: var(--warning); font-weight: 500 }

.waiting { display: grid; gap: .5rem; padding: 1rem; border-radius: var(--radius); background: var(--warning-soft) }
.waiting p { color: var(--foreground) }

.ways {
  display: grid;
  grid-template-columns: repeat(auto-fit, minmax(min(16rem, 100%), 1fr));
  gap: .5rem;
  margin: .25rem 0 0;
  padding: 0;
}

li {
  display: grid;
  grid-template-columns: auto 1fr;
  align-content: center;
  align-items: center;
  gap: 0 .75rem;
  margin: 0;
  padding: .75rem;
  border-radius: 8px;
  background: var(--card);
}

li :global(svg) { grid-row: span 2; width: 1.4rem; height: 1.4rem; color: var(--warning) }
small { color: var(--muted-foreground) }
