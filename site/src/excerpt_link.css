.excerpt {
  padding: .3rem .6rem;
  border-radius: 6px;
  background: var(--secondary);
  color: var(--muted-foreground);
  font-size: .85rem;
  text-decoration: none;
  overflow: hidden;
  text-overflow: ellipsis;
  white-space: nowrap;
}
