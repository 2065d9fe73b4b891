/* Only the lines scroll, so that the figures and the buttons are always in view. */
.review { display: grid; flex: 1; grid-template: minmax(0, 1fr) auto / minmax(0, 1fr); gap: 0.6rem 1.5rem; min-height: 0; }
.differences { overflow-y: auto; overscroll-behavior: contain; margin-left: -0.25rem; padding: 0 0.25rem; scroll-padding-top: 2.75rem; overflow-wrap: anywhere; }
.source { margin: 0 0 0.4rem; font-size: 0.85rem; }

header { position: sticky; top: 0; z-index: 1; display: flex; align-items: center; gap: 0.25rem; min-height: 2.5rem; margin-top: 0.5rem; border-bottom: 1px solid var(--border); background: var(--popover); }
h3 { flex: 1; margin: 0; font-size: 1rem; }

ul { margin: 0; padding: 0; list-style: none; }
li { margin: 0; border-bottom: 1px solid var(--border); }
li label { display: flex; align-items: start; gap: 0.7rem; width: auto; padding: 0.45rem 0; font-weight: 400; opacity: 1; }
li input { flex: none; margin-top: 0.2rem; }
.about { display: grid; flex: 1; min-width: 0; font-size: 0.85rem; }
.about b { font-size: 0.95rem; font-weight: 600; }
.holder { font-weight: 600; }
.worth { font-weight: 600; white-space: nowrap; }

.outlook { padding-top: 0.5rem; border-top: 1px solid var(--border); }
.outlook .alert { margin: 0 0 0.5rem; padding-block: 0.4rem; font-size: 0.85rem; }
.masses { display: grid; grid-template-columns: 1fr 1fr; gap: 0.5rem; margin: 0; }
dt { font-size: 0.8rem; color: var(--muted-foreground); }
dd { margin: 0; font-size: 1.25rem; font-weight: 700; }
.outlook .figures { font-size: 0.8rem; }
.outlook .figures :is(th, td) { padding-block: 0.12rem; }
tbody tr:nth-child(even) :is(th, td) { font-weight: 700; }

@media (min-width: 40rem) {
  .review { grid-template: minmax(0, 1fr) / minmax(0, 1fr) 20rem; }
  .outlook { overflow-y: auto; padding-top: 0; border-top: 0; }
  .masses { margin-bottom: 0.5rem; }
}
