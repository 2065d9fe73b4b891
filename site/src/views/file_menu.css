.choices { display: grid; }
.choices :global(button) { justify-content: start; }
small { padding: 0.2rem 0.75rem; color: var(--muted-foreground); }
hr { margin: 0.4rem 0; }
