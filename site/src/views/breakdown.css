.breakdown { container-type: inline-size; font-size: 0.9rem; }
.breakdown :global([role="treeitem"]) { height: auto; min-height: 2rem; padding-inline-end: 0; border-bottom: 1px solid var(--border); border-radius: 0; }

.cells { display: flex; flex: 1; align-items: center; gap: 0.5rem; min-width: 0; padding-right: 0.5rem; white-space: nowrap; }
.heading, .footing { padding-block: 0.45rem; padding-left: 0.5rem; }
.heading { border-bottom: 1px solid var(--foreground); font-size: 0.8rem; color: var(--muted-foreground); }
.footing { border-top: 1px solid var(--foreground); }
.group, .footing { font-weight: 600; }

.name { display: flex; flex: 1; align-items: center; gap: 0.45rem; min-width: 0; }
.words { padding-block: 0.2rem; overflow: hidden; line-height: 1.25; text-overflow: ellipsis; white-space: normal; }
.sign { display: flex; font-size: 0.8rem; color: var(--muted-foreground); opacity: 0.7; }
.badge { flex: none; font-weight: 400; }

.count, .basic, .allowance, .total { flex: none; width: 4.4rem; text-align: right; }
.count { width: 3.4rem; }
.count small { font-size: inherit; color: var(--muted-foreground); }
.basis { flex: none; width: 7.6rem; margin-left: 0.8rem; font-size: 0.82rem; font-weight: 400; }
.mix { display: flex; width: 5.5rem; height: 0.45rem; }
.mix i { background: var(--tone); }

.shared :is(.basis, .basic, .allowance, .total) { font-style: italic; color: var(--muted-foreground); }
.replaced { color: var(--muted-foreground); }
.replaced :is(.words, .basic, .allowance, .total) { text-decoration: line-through; }

@container (max-width: 42rem) { .allowance, .count { display: none; } }
@container (max-width: 30rem) { .basis, .basic, .sign { display: none; } }

/* Where the drawings come after the list, hundreds of rows mustn't push them out of reach. */
@media screen and (max-width: 67.99rem) {
  .breakdown :global([role="tree"]) { max-height: 65vh; }
}
