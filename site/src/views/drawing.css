/* The panel or the sheet of paper that holds a drawing sets --paper and --ink. */
.drawing { display: block; width: 100%; font-size: 11px; fill: var(--ink); }

.grid line { stroke: var(--ink); stroke-opacity: 0.13; }
.grid line.axis { stroke-opacity: 0.45; stroke-dasharray: 10 3 2 3; }
.grid text { opacity: 0.7; }
.grid .caption { font-size: 12px; opacity: 0.85; }

.sweep { fill: var(--ink); fill-opacity: 0.055; }
.leg { stroke: var(--ink); stroke-opacity: 0.35; stroke-width: 7; stroke-linecap: round; }
.pivot { fill: var(--paper); stroke: var(--ink); stroke-width: 1.5; }

.lump { fill: var(--tone); fill-opacity: 0.62; stroke: var(--tone); }
.lump:hover, .lump.lit { fill-opacity: 1; stroke: var(--ink); stroke-width: 1.5; }

/* Plain opacity would give each circle a layer, which takes seconds with hundreds of parts. */
.has-lit .lump:not(.lit) { fill-opacity: 0.16; stroke-opacity: 0.25; }

.track, .mark, .moving { pointer-events: none; }
.track { fill: none; stroke: var(--ink); stroke-width: 1.5; stroke-dasharray: 3 3; }
.mark { --mark: var(--ink); }
.mark.folded { --mark: light-dark(#b4237a, #ff9bd2); }
.mark circle { fill: var(--paper); stroke: var(--mark); stroke-width: 1.5; }
.mark line { stroke: var(--mark); }
.mark path { fill: var(--mark); }
.mark text { font-size: 12px; font-weight: 700; fill: var(--mark); stroke: var(--paper); stroke-width: 4; stroke-linejoin: round; paint-order: stroke; }

/* In a crowded gear no place is clear, so the halo is wide enough to close up behind the letters. */
.left .mark text { stroke-width: 8; }

/* A phone shrinks a broad drawing by half, so its text grows to match, and spills into the margin. */
@media screen and (max-width: 37rem) {
  .broad { width: calc(100% - 6px); margin: 8px 0 8px 6px; overflow: visible; font-size: clamp(12px, 40px - 4.8vw, 25px); }
  .broad .grid .caption, .broad .mark text { font-size: 1.05em; }
  .broad .grid .caption { translate: 0 -0.25em; }
  .broad .grid text[text-anchor="middle"], .broad .below { translate: 0 0.45em; }
}
