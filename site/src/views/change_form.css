.picker { display: grid; gap: 0.35rem; }

.new-part { position: relative; min-width: 0; padding: 0.5rem 0.9rem 0.9rem; border: 1px solid var(--border); border-radius: 8px; }
.new-part legend { margin: 0; padding: 0 0.3rem; }
.new-part > button { position: absolute; top: -1.55rem; right: 0.6rem; background: var(--card); }
