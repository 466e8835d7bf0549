.enquiry {
  display: flex;
  flex-wrap: wrap;
  align-items: center;
  justify-content: space-between;
  gap: 0.6rem 1.5rem;
  padding: 0.7rem 1rem;
  border: 1px solid var(--border);
  border-radius: var(--radius);
}

ul { display: grid; gap: 0.4rem; margin: 0; padding: 0; list-style: none }
li { display: grid; margin: 0 }
.reply { color: var(--warning); font-weight: 600 }
.confirmed { color: var(--agreed) }
.actions small { flex-basis: 100% }

@media print {
  .actions { display: none }
}
