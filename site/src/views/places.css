.venues { display: grid; grid-template-columns: repeat(auto-fill, minmax(min(19rem, 100%), 1fr)); gap: 1rem; align-items: start }
.add { align-self: start; justify-self: start }
.closed { color: var(--trouble) }
