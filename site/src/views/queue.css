.queue { display: grid; gap: 1.25rem; align-content: start }

h2 {
  margin: 0 0 0.5rem;
  font: 600 0.75rem var(--font-sans);
  letter-spacing: 0.06em;
  text-transform: uppercase;
  color: var(--muted-foreground);
}

.count { margin-left: 0.25rem; color: var(--foreground) }

ol { display: grid; gap: 0.4rem; margin: 0; padding: 0; list-style: none }

.stage-to_decide { --edge: var(--trouble) }
.stage-held, .stage-venue, .stage-apart { --edge: var(--held) }
.stage-waiting { --edge: var(--input) }
.stage-settled { --edge: var(--agreed) }

.case-button {
  display: grid;
  grid-template-columns: 100%;
  gap: 0.2rem;
  width: 100%;
  padding: 0.6rem 0.8rem;
  border: 1px solid var(--border);
  border-radius: var(--radius);
  background: var(--card);
  text-align: start;
  white-space: normal;
  overflow-wrap: anywhere;

  &:hover { border-color: var(--input) }
  &[aria-current] { border-color: var(--edge); box-shadow: 0 0 0 1.5px var(--edge) }
  strong { font-weight: 600; line-height: 1.3 }
  small { color: var(--muted-foreground) }
  .pressing { color: var(--primary-text); font-weight: 600 }
}

.badges { display: flex; flex-wrap: wrap; gap: 0.3rem }
.badges:empty { display: none }
.sharing { background: color-mix(in srgb, var(--sharing) 12%, var(--card)); color: var(--sharing) }
