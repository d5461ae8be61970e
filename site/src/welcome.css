main {
  display: grid;
  grid-template-columns: repeat(auto-fit, minmax(min(22rem, 100%), 1fr));
  align-content: center;
  align-items: center;
  gap: 2.5rem;
  min-height: 100dvh;
  max-width: 64rem;
  margin-inline: auto;
  padding: 2rem 1.25rem;
}

.pitch { display: grid; gap: 1.25rem }
.pitch > * { margin: 0 }
.logo { width: 3rem; height: 3rem; color: var(--primary-text) }
h1 { font-size: clamp(2.2rem, 6vw, 3.4rem); line-height: 1.05 }
p { font-size: 1.15rem; color: var(--muted-foreground) }
