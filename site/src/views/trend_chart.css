.upper { --line: var(--ink); }
.lower { --line: var(--calculated); }
.goal { --line: var(--heavier); }
.band { --line: #dfe8f4; }

.trend { display: block; width: 100%; overflow: visible; }
polygon, circle { fill: var(--line); }
polyline { fill: none; stroke: var(--line); stroke-width: 2; }
polyline.goal { stroke-width: 1.5; stroke-dasharray: 6 4; }
text { font-size: 12px; text-anchor: middle; fill: var(--line, var(--muted-foreground)); }
text.upper { font-weight: 700; }

.key { display: flex; flex-wrap: wrap; gap: 0 1.2rem; margin: 0; font-size: 0.8rem; }
.key span::before { content: ""; display: inline-block; width: 1.3rem; margin-right: 0.4rem; border-top: 2px solid var(--line); vertical-align: middle; }
.key .goal::before { border-top-style: dashed; }
.key .band::before { border-top-width: 10px; }

/* A phone has room for the figures of the first and the last issue alone. */
@media screen and (max-width: 36rem) {
  .trend { margin-block: 0.8rem; }
  text { font-size: 26px; translate: 0 20px; }
  text.upper { translate: 0 -10px; }
  text.lower { translate: 0 6px; }
  g:not(:first-of-type, :last-of-type) text { display: none; }
  g:first-of-type text { text-anchor: start; }
  g:last-of-type text { text-anchor: end; }
}
