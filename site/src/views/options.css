.options { display: grid; gap: 0.9rem; container-type: inline-size }
.options > p { margin: 0 }

.avenues {
  display: grid;
  gap: 0.9rem;
  padding-top: 0.9rem;
  border-top: 1px solid var(--border);
}

h3 {
  margin: 0 0 0.4rem;
  font: 600 0.75rem var(--font-sans);
  letter-spacing: 0.06em;
  text-transform: uppercase;
  color: var(--muted-foreground);
}

.cards { display: grid; grid-template-columns: repeat(auto-fill, minmax(min(14rem, 100%), 1fr)); gap: 0.4rem }

@container (min-width: 44rem) {
  .avenues { grid-template-columns: 1fr 1fr 2fr }
  .cards { grid-template-columns: 1fr }
  .avenue-other_date .cards { grid-template-columns: 1fr 1fr }
}

.nothing { margin: 0; font-size: 0.85rem; color: var(--muted-foreground) }

.option {
  display: flex;
  align-items: start;
  gap: 0.55rem;
  padding: 0.55rem 0.7rem;
  border: 1px solid var(--border);
  border-radius: var(--radius);
  font-weight: 400;
  cursor: pointer;

  &:hover { border-color: var(--input) }
  &:has(:checked) { border-color: var(--held); background: var(--warning-soft); box-shadow: 0 0 0 1px var(--held) }
  input { flex: none; margin-top: 0.15rem }
  span { display: grid; gap: 0.1rem }
  strong { font-weight: 600 }
  small { font-size: 0.78rem; line-height: 1.3; color: var(--muted-foreground) }
  .remark { color: var(--sharing); font-weight: 600 }
}

.decisions { justify-content: space-between }
.other-ways { gap: 0 }
.other-ways > button { color: var(--primary-text) }
