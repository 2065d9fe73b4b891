.upper { --line: var(--ink); }
.lower { --line: var(--calculated); }
.goal { --line: var(--heavier); }
.band { --line: #dfe8f4; }

.trend { display: block; width: 100%; min-width: 36rem; }
polygon, circle { fill: var(--line); }
polyline { fill: none; stroke: var(--line); stroke-width: 2; }
polyline.goal { stroke-width: 1.5; stroke-dasharray: 6 4; }
text { font-size: 12px; text-anchor: middle; fill: var(--line, var(--muted-foreground)); }
text.upper { font-weight: 700; }

.key { display: flex; flex-wrap: wrap; gap: 0 1.2rem; margin: 0; font-size: 0.8rem; }
.key span::before { content: ""; display: inline-block; width: 1.3rem; margin-right: 0.4rem; border-top: 2px solid var(--line); vertical-align: middle; }
.key .goal::before { border-top-style: dashed; }
.key .band::before { border-top-width: 10px; }
