.balance {
  --paper: #0e2a4a;
  --ink: #e8f1fb;
  display: grid;
  grid-template-columns: minmax(0, 1fr);
  gap: 0.6rem;
  padding: 1rem 1.1rem;
  border-radius: 10px;
  background: var(--paper);
  color: var(--ink);
}

header { display: flex; align-items: center; gap: 1rem; }
h2 { margin: 0; font-size: 1rem; white-space: nowrap; }
header input { flex: 1; width: 0; min-width: 0; accent-color: var(--ink); }
header button { min-width: 6.75rem; border: 0; background: var(--ink); color: var(--paper); font-weight: 600; }

.beside { display: grid; grid-template-columns: 250fr 270fr; align-items: center; gap: 0 1.2rem; }
.beside p { margin: 0.7rem 0 0; font-size: 0.8rem; opacity: 0.75; }

@media (max-width: 34rem) {
  .beside { grid-template-columns: minmax(0, 1fr); }
  .beside > :global(svg) { max-width: 15rem; margin: 0 auto; }
}
