.hold {
  display: grid;
  gap: 0.7rem;
  padding: 1rem;
  border: 1.5px dashed var(--held);
  border-radius: var(--radius);
  background: color-mix(in srgb, var(--warning-soft) 60%, transparent);
}

h3 { display: flex; align-items: center; gap: 0.5rem; margin: 0; font: 600 1rem var(--font-sans); color: var(--warning) }
ul { margin: 0; padding: 0; list-style: none }
p { margin: 0 }
.caution { font-weight: 550 }
