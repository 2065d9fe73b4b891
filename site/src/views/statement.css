.statement {
  --paper: #fff;
  --ink: #14263c;
  display: grid;
  grid-template-columns: minmax(0, 1fr);
  gap: 1.6rem;
  padding: clamp(1rem, 4vw, 3rem);
  border: 1px solid var(--border);
  background: var(--paper);
  color: var(--ink);
  box-shadow: 0 4px 18px #0002;
  overflow-wrap: break-word;
}

p { margin: 0; max-width: none; }
header { display: flex; align-items: end; justify-content: space-between; gap: 1rem; padding-bottom: 0.8rem; border-bottom: 2px solid; }
hgroup p, h3 { font-size: 0.8rem; font-weight: 700; letter-spacing: 0.08em; text-transform: uppercase; color: var(--primary-text); }
h2 { font-size: 1.7rem; }
h3 { margin: 0 0 0.4rem; break-after: avoid; }

.stamp { display: grid; flex: none; padding: 0.3rem 0.8rem; border: 1.5px solid; text-align: center; }
.stamp.draft { border-style: dashed; color: var(--heavier); }
.lead { font-size: 1.15rem; }
.note, small { font-size: 0.8rem; font-weight: 400; color: var(--muted-foreground); }
.lead + .note { margin-top: -1.2rem; font-size: 1rem; }
.pair .note { margin-top: 0.6rem; }

.pair { display: grid; grid-template-columns: minmax(0, 3fr) minmax(0, 2fr); align-items: center; gap: 1.6rem 2.2rem; }
.pair.even { grid-template-columns: repeat(2, minmax(0, 1fr)); align-items: start; }
.whole { break-inside: avoid; }
.exceptions { display: block; }
/* These hold what a user types. With break-word alone, a long word would still widen its box. */
h2, :is(.masses, .proposals) tbody th, .statement :global(.step th) { overflow-wrap: anywhere; }
.masses td { width: 13%; }
.masses .group :is(th, td) { font-weight: 600; }

.signatures { display: flex; gap: 2rem; margin-top: 3rem; font-size: 0.8rem; }
.signatures span { flex: 1; padding-top: 0.2rem; border-top: 1px solid; }

@media screen and (max-width: 46rem) {
  .pair, .pair.even { grid-template-columns: minmax(0, 1fr); }
  section { overflow-x: auto; }
  /* A phone's tables scroll, or their names would be squeezed to a few letters a line. */
  :is(.masses, .proposals) tbody th, .statement :global(.step th) { overflow-wrap: break-word; }
}

@media print {
  .statement { display: block; padding: 0; border: 0; box-shadow: none; print-color-adjust: exact; }
  .statement > * + * { margin-top: 1.4rem; }
  .lead + .note { margin-top: 0.3rem; }
}
