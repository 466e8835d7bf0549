@import "stet/look";

/* Red ochre and charcoal, with the green of kawakawa leaves for what's been agreed. */
@palette { color: #9c3a26; gray: warm }

:root {
  --font-heading: "Iowan Old Style", "Palatino Linotype", Palatino, Georgia, "Liberation Serif", serif;
  --radius: 8px;
  --paper: #f6f2ea;
  --charcoal: #27221f;
  --on-charcoal: #f4ede2;
  --trouble: #b0432c;
  --set-aside: #3a332e;
  --held: #9a6a08;
  --sharing: #2f6584;
  --unconfirmed: #6b3f99;
  --agreed: #39704a;
}

@media screen and (prefers-color-scheme: dark) {
  :root {
    --paper: #171412;
    --charcoal: #0d0b0a;
    --trouble: #e5836b;
    --set-aside: #5b524a;
    --held: #e3b04d;
    --sharing: #82b8d6;
    --unconfirmed: #c6a5ea;
    --agreed: #7dbb8e;
  }
}

html, body { background: var(--paper) }
h2 { font-family: var(--font-heading); letter-spacing: 0 }

.top {
  display: flex;
  flex-wrap: wrap;
  align-items: center;
  gap: 0.25rem 2rem;
  padding: 0 1.5rem;
  border-bottom: 1px solid var(--border);
  background: var(--card);
}

.title {
  display: flex;
  align-items: center;
  gap: 0.7rem;
  padding: 0.55rem 0;

  svg {
    flex: none;
    width: 2.3rem;
    fill: none;
    stroke: var(--trouble);
    stroke-width: 3;
    stroke-linecap: round;
    stroke-linejoin: round;
  }

  hgroup { display: block }
  h1 { margin: 0; font-size: 1.2rem; line-height: 1.15 }
  p { margin: 0; font-size: 0.8rem; color: var(--muted-foreground) }
}

main { max-width: 96rem; margin: 0 auto; padding: 1rem 1.5rem 5rem }

.tools { display: flex; gap: 0.25rem; margin-left: auto }

.notice {
  display: flex;
  flex-wrap: wrap;
  align-items: center;
  gap: 0.1rem 1rem;
  margin: 0;
  padding: 0.25rem 1.5rem;
  border-bottom: 1px solid var(--border);
  color: var(--muted-foreground);
  font-size: 0.82rem;

  .link { font-size: inherit }
}

.desk { display: grid; grid-template-columns: 20rem minmax(0, 1fr); gap: 1rem 1.25rem; align-items: start }

.sheet {
  --background: var(--card);
  padding: 1.1rem 1.25rem;
  border: 1px solid var(--border);
  border-radius: 12px;
  background: var(--card);
  overflow-wrap: anywhere;
}

.sheet td { padding-block: 0.45rem; white-space: normal }

.actions { display: flex; flex-wrap: wrap; align-items: center; gap: 0.5rem }

dialog.form { width: min(38rem, calc(100vw - 1.5rem)); max-width: none }
dialog.form h2 { margin: 0; font-size: 1.4rem }
dialog.form p { margin: 0; overflow-wrap: anywhere }
dialog.form .remove { margin-right: auto; color: var(--destructive) }

.pair { display: grid; grid-template-columns: repeat(auto-fit, minmax(min(15rem, 100%), 1fr)); gap: 0.9rem; align-items: start }
.trio { display: grid; grid-template-columns: repeat(auto-fit, minmax(8rem, 1fr)); gap: 0.9rem; align-items: end }
.trio > label:has([type=checkbox]) { margin-bottom: 0.4rem }
.field { --gap: 0.35rem }
.slot { display: grid; grid-template-columns: minmax(0, 1fr) auto; gap: 0.4rem; align-items: end }
.ticks { display: grid; grid-template-columns: repeat(auto-fill, minmax(9rem, 1fr)); gap: 0.4rem 1rem }

.top [role=tablist] { align-self: stretch; align-items: stretch; border: 0; box-shadow: none }
.top [role=tab] { height: auto; min-height: 2.6rem }
.tally { padding: 0 0.4rem; border-radius: 1rem; background: var(--trouble); color: var(--card); font-size: 0.72rem; font-weight: 600; line-height: 1.5 }
[role=tabpanel] { margin: 0; padding: 0 }

.clear { grid-column: 1 / -1; margin: 0; text-align: center; color: var(--muted-foreground) }

.page {
  display: grid;
  grid-template-columns: 100%;
  gap: 1rem;
  max-width: 76rem;
  margin: 0.5rem auto;

  > header { display: flex; flex-wrap: wrap; align-items: center; justify-content: space-between; gap: 0.75rem }
  > header h2 { margin: 0; font-size: 1.6rem }
  h3 { margin: 0; font: 600 1.1rem var(--font-heading) }
  > header p { margin: 0; color: var(--muted-foreground) }
}

.narrow-page { max-width: 60rem }

@media screen and (max-width: 75rem) {
  .desk { grid-template-columns: 17rem minmax(0, 1fr) }
}

/* The chart goes last on a narrow screen, where it has to be scrolled sideways. */
@media screen and (max-width: 60rem) {
  .desk { grid-template-columns: 100% }
  .desk > .chart { order: 1 }
  .top { gap: 0 0.5rem }
  .top [role=tablist] { order: 1; width: 100% }
  .top, .notice, main { padding-inline: 0.75rem }
}

@media screen and (max-width: 30rem) {
  .title { flex: 1 1 0; gap: 0.5rem }
  .title svg { width: 1.8rem }
  .title h1 { font-size: 1rem }
  .tools { gap: 0 }
  .sheet { padding: 0.9rem }
}

@media print {
  html, body { background: white }
  .top [role=tablist], .tools, .notice { display: none }
}
