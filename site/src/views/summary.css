.summary {
  display: flex;
  flex-wrap: wrap;
  align-items: end;
  gap: 0.75rem 3rem;
}

h2 { font-size: 0.8rem; font-weight: 600; letter-spacing: 0.06em; text-transform: uppercase; color: var(--muted-foreground); }
p { margin: 0; }

.headline { min-width: 13rem; }
.predicted { font-size: 2.9rem; font-weight: 700; line-height: 1.15; letter-spacing: -0.02em; }
.predicted small { font-size: 1.1rem; font-weight: 500; letter-spacing: 0; color: var(--muted-foreground); }
.margin { font-size: 1.05rem; font-weight: 600; color: var(--lighter); }
.margin.over { color: var(--heavier); }

.make-up { flex: 1 1 22rem; }
.bar { position: relative; display: flex; height: 1.6rem; margin-top: 1.8rem; background: var(--muted); }
.bar span { background: var(--tone); transition: width 0.35s; }

.target { position: absolute; top: -1.7rem; bottom: -0.3rem; border-left: 2px solid var(--foreground); transition: left 0.35s; }
.target b { position: absolute; right: 0.55rem; font-size: 0.85rem; white-space: nowrap; }
.target.early b { right: auto; left: 0.45rem; }

dl { display: grid; grid-template-columns: repeat(auto-fit, minmax(9.5rem, max-content)); gap: 0.5rem 1.5rem; margin: 0.7rem 0 0; }
dt { font-size: 0.85rem; color: var(--muted-foreground); }
dd { margin: 0; font-weight: 600; }
dd small { font-weight: 400; color: var(--muted-foreground); }
