.new-line {
  margin-top: -1px;
  padding: .35rem .5rem 0;
  border-top: 2px solid var(--primary-text);
  color: var(--primary-text);
  font-size: .8rem;
  font-weight: 600;
}

.skipped { display: flex; flex-wrap: wrap; align-items: center; justify-content: space-between; gap: .5rem 1rem; margin-top: 1rem }
