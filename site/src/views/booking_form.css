form { gap: 0.85rem }

.weeks { display: grid; grid-template-columns: 8rem minmax(0, 1fr); gap: 0.9rem; align-items: last baseline }

/* Save stays in view however long the form is, and so does whatever it has to say about saving. */
.ending {
  position: sticky;
  bottom: -1.5rem;
  display: grid;
  grid-template-columns: 100%;
  gap: 0.6rem;
  margin: 0 -1.5rem -1.5rem;
  padding: 0.75rem 1.5rem 1rem;
  border-top: 1px solid var(--border);
  background: var(--popover);
}

.ending > :global(button) { height: auto; padding-block: 0.35rem; white-space: normal }

footer { display: flex; flex-wrap: wrap; justify-content: end; gap: 0.5rem; margin: 0; padding: 0; border: 0 }

/* A field that's tabbed to comes up clear of the buttons. */
form :global(:is(input, select)) { scroll-margin-bottom: 10rem }
