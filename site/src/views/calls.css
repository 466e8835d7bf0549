.calls { display: grid; gap: 0.5rem; margin: 0; padding: 0; list-style: none; outline: none; container-type: inline-size }
.calls:empty { display: none }

.call {
  display: grid;
  grid-template-columns: 12rem minmax(0, 1fr) auto;
  gap: 0.5rem 1.25rem;
  align-items: start;
  margin: 0;
  padding: 0.8rem 1rem;
  border: 1px solid var(--border);
  border-radius: var(--radius);
  background: var(--card);
  overflow-wrap: anywhere;
  break-inside: avoid;
}

.who { display: grid; justify-items: start; gap: 0.1rem }
.who small { color: var(--muted-foreground) }
.who .pressing { color: var(--primary-text); font-weight: 600 }
.who .tries { color: var(--warning); font-weight: 600 }

.outcomes { display: grid; gap: 0.4rem }

.script { display: grid; gap: 0.4rem }
.script p { margin: 0 }

.made p { margin: 0.6rem 0; color: var(--muted-foreground); font-size: 0.85rem }

@container (max-width: 40rem) {
  .call { grid-template-columns: minmax(0, 1fr) auto }
  .script { grid-area: 2 / 1 / auto / -1 }
}

@media print {
  .actions, .made, .unanswered { display: none }
  .call button :global(svg) { border: 1px solid black; color: transparent }
}
