.chain { display: grid; gap: 0.35rem; outline: none }
.chain :global(ul) { display: grid; gap: 0.35rem; margin: 0 0 0 0.5rem; padding: 0 0 0 0.5rem; border-left: 2px solid var(--input) }
.chain :global(li) { margin: 0; padding: 0.3rem 0.5rem 0.5rem 0; gap: 0; border: 0; border-radius: 8px; background: var(--paper) }

.stop { display: flex; align-items: center; gap: 0.45rem; margin: 0; font-weight: 600 }
.stop button { margin-left: auto }

/* Each field keeps room for four digits and its unit. If both don't fit, the delay goes below. */
.link-fields { display: flex; flex: 1; flex-wrap: wrap; gap: 0.15rem 0.5rem; min-width: 0 }
.link-fields :global(.field) { flex: 1 1 16ch }
.link-fields :global(.field + .field) { flex-basis: 11.5ch }
.link-fields :global(.field input) { padding-right: 0 }

.title { display: flex; width: 100%; align-items: center; gap: 0.25rem }

.title input {
  flex: 1;
  width: 100%;
  min-width: 0;
  min-height: 1.8rem;
  margin-left: -0.25rem;
  padding: 0 0.25rem;
  border-color: transparent;
  background: none;
  box-shadow: none;
  font-weight: 600;
}

.title input:hover { border-color: var(--input) }
