.chart { padding: 0.6rem 1rem 0.8rem; min-width: 0; align-self: stretch }

header { display: flex; flex-wrap: wrap; align-items: center; gap: 0.15rem }
h2 { margin: 0; font-size: 1rem; white-space: nowrap }

.key {
  display: flex;
  flex-wrap: wrap;
  gap: 0.1rem 0.7rem;
  margin: 0 0 0 auto;
  padding: 0;
  list-style: none;
  font-size: 0.7rem;
  color: var(--muted-foreground);

  li { display: flex; align-items: center; gap: 0.25rem; margin: 0 }
  i { width: 0.75rem; height: 0.75rem; border-radius: 3px }
}

.scroller { --lane: 1.45rem; overflow-x: auto }

.block { display: grid; grid-template-columns: 11.5rem minmax(0, 1fr); min-width: 38rem; font-size: 0.78rem; line-height: var(--lane) }
.venue { border-top: 1px solid var(--input) }

.names { position: sticky; left: 0; z-index: 1; background: var(--card) }

.name {
  display: block;
  overflow: hidden;
  height: var(--lane);
  padding-right: 0.4rem;
  text-overflow: ellipsis;
  white-space: nowrap;

  small { font-size: inherit; color: var(--muted-foreground) }
}

/* A column is one part of one day. The background rules off the days and the lanes. */
.track {
  display: grid;
  grid-template-columns: repeat(28, minmax(0, 1fr));
  grid-auto-rows: var(--lane);
  background:
    linear-gradient(to right, var(--border) 1px, transparent 1px) 0 0 / calc(100% / 7) 100%,
    linear-gradient(to top, var(--secondary) 1px, transparent 1px) 0 0 / 100% var(--lane);
}

.days span { grid-column: span 4; padding-left: 0.4rem; color: var(--muted-foreground) }
.days .today { color: var(--primary-text); font-weight: 700 }

.bar {
  position: relative;
  display: flex;
  align-items: center;
  margin: 2px 1px;
  border-radius: 4px;
  font-size: 0.68rem;
  font-weight: 500;
  line-height: 1.15;
  cursor: default;

  span { overflow: hidden; padding: 0 0.15rem; text-overflow: ellipsis; white-space: nowrap }
  &.tall span { max-height: 3.45em; overflow-wrap: normal; white-space: normal }
  .beside { position: absolute; left: 100%; width: max-content; max-width: 7.5rem; padding-left: 0.35rem; color: var(--foreground) }
}

.bar button { position: absolute; inset: 0; width: auto; height: auto; min-height: 0; background: none }

.look-tangihanga { align-items: start; background: var(--set-aside); color: var(--on-charcoal) }
.look-tangihanga span { padding: 0.25rem 0.4rem; font: italic 0.85rem/1.15 var(--font-heading) }
.look-margin { background: repeating-linear-gradient(135deg, var(--input) 0 1px, var(--secondary) 1px 6px) }
.look-closed { background: var(--accent); color: var(--muted-foreground) }
.bar:is(.look-tangihanga, .look-margin, .look-closed) { margin: 0; border-radius: 0 }

/* The open case's bars are solid, and the others are pale. */
.look-booked { --ink: var(--muted-foreground); --pale: var(--secondary) }
.look-must_move { --ink: var(--trouble); --pale: var(--destructive-soft) }
.look-could_share { --ink: var(--sharing); --pale: color-mix(in srgb, var(--sharing) 12%, var(--card)) }
.look-venue { --ink: var(--unconfirmed); --pale: color-mix(in srgb, var(--unconfirmed) 12%, var(--card)) }
.look-agreed { --ink: var(--agreed); --pale: var(--success-soft) }
.look-held, .look-considered { --ink: var(--held); --pale: var(--warning-soft) }

.look-booked, .look-must_move, .look-could_share, .look-venue, .look-agreed, .look-held, .look-considered {
  border: 1px solid var(--ink);
  background: var(--pale);
}

.open:not(.look-considered) { background: var(--ink); color: var(--card) }
.look-considered { border: 2px dashed var(--ink) }

/* Its stripes tell it from the rest without the colour. */
.look-venue, .open.look-venue {
  background-image: repeating-linear-gradient(45deg, transparent 0 3px, var(--stripe) 3px 6px);
}

.look-venue { --stripe: color-mix(in srgb, var(--ink) 30%, var(--card)) }
.open.look-venue { --stripe: color-mix(in srgb, var(--ink) 75%, var(--card)) }

@media (max-width: 75rem) {
  .block { grid-template-columns: 7rem minmax(0, 1fr) }
  .key { margin: 0.3rem 0 }
}
