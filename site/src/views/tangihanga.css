.tangihanga { display: flex; flex-direction: column; gap: 0.4rem; align-self: stretch }

.summary {
  display: flex;
  flex: 1;
  flex-direction: column;
  gap: 0.6rem;
  padding: 1.1rem 1.25rem;
  border: 1px solid #ffffff26;
  border-radius: 12px;
  background: var(--charcoal);
  color: var(--on-charcoal);
  overflow-wrap: anywhere;

  h2 { margin: 0; font-size: 1.7rem; line-height: 1.15 }
  h2 small { display: block; font: italic 400 1rem var(--font-heading); color: #b9cdb0 }
  p { margin: 0 }
  .actions { margin-top: auto; padding-top: 0.3rem }
  button { border: 1px solid #ffffff55; background: none; color: inherit }
  button:hover { background: #ffffff22 }
  .bright { background: var(--on-charcoal); color: #27221f }
  .bright:hover { background: white }
}

dl {
  display: grid;
  grid-template-columns: auto 1fr;
  gap: 0.25rem 0.8rem;
  margin: 0;
  padding-top: 0.6rem;
  border-top: 1px solid #ffffff26;
  font-size: 0.85rem;
}

dt { color: #c4b9ac; font-weight: 400 }
dd { margin: 0 }

.another { align-self: start }
details p { margin: 0.3rem 0 }
