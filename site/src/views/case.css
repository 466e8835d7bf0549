.case { display: grid; gap: 0.9rem; outline: none; scroll-margin: 1rem }

header { display: flex; flex-wrap: wrap; align-items: center; gap: 0.4rem 0.8rem }
h2 { scroll-margin: 6rem; margin: 0; font-size: 1.4rem }
.next { margin-left: auto }

.bookings {
  display: grid;
  grid-template-columns: repeat(auto-fit, minmax(min(18rem, 100%), 1fr));
  gap: 0.75rem 1.5rem;
  margin: 0;
  padding: 0;
  list-style: none;

  li { display: grid; gap: 0.1rem; align-content: start; margin: 0 }
  p { margin: 0 }
}

.choice { display: flex; align-items: center; gap: 0.5rem }
.struck { text-decoration: line-through; color: var(--muted-foreground) }
.muted, .position { font-size: 0.85rem }
.position { font-weight: 550 }
.trouble { color: var(--trouble) }
.agreed { color: var(--agreed) }

.flag { display: flex; flex-wrap: wrap; align-items: center; gap: 0.5rem 1rem }
.flag span { flex: 1 1 16rem }

details[open] summary { margin-bottom: 0.75rem }
