ul {
  display: grid;
  grid-template-columns: repeat(auto-fit, minmax(min(100%, 20rem), 1fr));
  gap: 0.8rem 2rem;
  margin: 0.8rem 0 0;
  padding: 0;
  list-style: none;
}

li { margin: 0; color: var(--muted-foreground) }
b { color: var(--foreground) }
