.inputs { display: grid; gap: 0.8rem; padding: 1rem }
.pair { display: grid; grid-template-columns: 1fr 1fr; gap: 0.6rem }
.switch { align-self: center }
.choice { gap: 0.2rem; font-size: 0.85rem }
.inputs h2 { font-size: 1.1rem }

.running-total { display: none }

/* Beside the results, the form stays in view. */
@media screen and (width > 60rem) {
  .inputs { position: sticky; top: 0.75rem; max-height: calc(100dvh - 1.5rem); overflow-y: auto; scrollbar-width: thin }
}

/* Below them, it has a total of its own. */
@media screen and (width <= 60rem) {
  .running-total {
    position: sticky;
    z-index: 1;
    top: 0.5rem;
    display: block;
    margin: 0;
    padding: 0.4rem 0.8rem;
    border-radius: 8px;
    background: var(--foreground);
    color: var(--background);
  }
}
