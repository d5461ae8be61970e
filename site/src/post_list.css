.new-line {
  margin-top: -1px;
  padding: .35rem .5rem 0;
  border-top: 2px solid var(--primary-text);
  color: var(--primary-text);
  font-size: .8rem;
  font-weight: 600;
}
