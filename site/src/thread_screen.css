main {
  display: grid;
  align-content: start;
  gap: 1rem 2rem;
  width: 100%;
  max-width: 70rem;
  margin-inline: auto;
  padding: 1.75rem 1rem 3rem;
}

.conversation { display: flex; flex-direction: column; gap: 1rem; min-width: 0 }
