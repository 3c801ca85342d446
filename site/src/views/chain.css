.chain { display: grid; gap: 0.35rem; outline: none }
.chain :global(ul) { display: grid; gap: 0.35rem; margin: 0 0 0 0.5rem; padding: 0 0 0 0.5rem; border-left: 2px solid var(--input) }
.chain :global(li) { margin: 0; padding: 0.3rem 0.5rem 0.5rem 0; gap: 0; border: 0; border-radius: 8px; background: var(--paper) }

.stop { display: flex; align-items: center; gap: 0.45rem; margin: 0; font-weight: 600 }
.stop button { margin-left: auto }

.link-fields { display: grid; flex: 1; grid-template-columns: 3fr 2fr; gap: 0 0.5rem; min-width: 0 }
.title { display: flex; grid-column: 1 / -1; align-items: center; gap: 0.25rem }

.title input {
  flex: 1;
  width: 100%;
  min-width: 0;
  min-height: 1.8rem;
  margin-left: -0.25rem;
  padding: 0 0.25rem;
  border-color: transparent;
  background: none;
  box-shadow: none;
  font-weight: 600;
}

.title input:hover { border-color: var(--input) }
