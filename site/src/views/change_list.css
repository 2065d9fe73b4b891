.changes { display: grid; gap: 0.6rem; margin: 0; padding: 0; list-style: none; }

.changes li {
  display: grid;
  grid-template-columns: minmax(0, 1fr) auto;
  gap: 0.15rem 1rem;
  margin: 0;
  padding: 0.75rem 1rem;
  border: 1px solid var(--border);
  border-radius: 8px;
  background: var(--card);
}
.changes li.included { border-color: var(--primary); box-shadow: inset 3px 0 var(--primary); }

li p { margin: 0; }
label { font-size: 1rem; font-weight: 600; overflow-wrap: anywhere; }
.worth { font-size: 1.1rem; font-weight: 700; text-align: right; }

.details { display: grid; gap: 0.15rem; padding-left: 1.55rem; font-size: 0.875rem; overflow-wrap: anywhere; }
.parts { display: flex; color: var(--muted-foreground); }
.parts b { flex: none; width: 2.2rem; }
.rivals { color: var(--muted-foreground); font-style: italic; }
.clash { color: light-dark(#8a5300, #f7b84b); }
.clash button { font-size: inherit; }

.buttons { display: flex; align-items: end; justify-content: end; margin-right: -0.5rem; }
.adopted { margin-top: 1rem; font-size: 0.875rem; color: var(--muted-foreground); }
