@import "stet/look";

@palette { color: #1f5fa8; gray: cool }

:root {
  --radius: 6px;
  --weighed: light-dark(#12876f, #3ecfae);
  --calculated: light-dark(#3b7dd8, #6aa9ff);
  --estimated: light-dark(#e39a1c, #f7b84b);
  --heavier: light-dark(#bb2d1e, #ff8f80);
  --lighter: light-dark(#0c7560, #4fd8b8);
  font-variant-numeric: tabular-nums;
}

/* A maturity has the same color wherever it's drawn. */
[data-tone="weighed"] { --tone: var(--weighed); }
[data-tone="calculated"] { --tone: var(--calculated); }
[data-tone="estimated"] { --tone: var(--estimated); }
[data-tone="allowance"] {
  --tone: repeating-linear-gradient(135deg, var(--muted-foreground) 0 1.5px, transparent 1.5px 5px);
}

.swatch {
  display: inline-block;
  flex: none;
  width: 0.7em;
  height: 0.7em;
  margin-right: 0.45em;
  border-radius: 2px;
  background: var(--tone);
}

.app {
  display: grid;
  grid-template-columns: minmax(0, 1fr);
  gap: 1.25rem;
  max-width: 100rem;
  margin: 0 auto;
  padding: 0.9rem clamp(0.75rem, 2.5vw, 2rem) 2rem;
}

.masthead { display: flex; align-items: center; gap: 0.15rem; padding-bottom: 0.8rem; border-bottom: 1px solid var(--border); }
.masthead hgroup { flex: 1; min-width: 0; }
.masthead h1 { font-size: 1.2rem; line-height: 1.25; overflow-wrap: anywhere; }
.masthead p { margin: 0; font-size: 0.85rem; color: var(--muted-foreground); }

/* A notice about unsaved work stays in view, and whatever the focus scrolls to stays clear of it. */
@media screen {
  .unsaved { position: sticky; top: 0; z-index: 5; box-shadow: 0 2px 10px #0004; }
  :root:has(.unsaved) { --notice: 3.5rem; scroll-padding-top: var(--notice); }
  :root:has(.overtaken) { --notice: 5rem; }
}
@media screen and (max-width: 68rem) {
  :root:has(.unsaved) { --notice: 5rem; }
  :root:has(.overtaken) { --notice: 13rem; }
}

.overtaken { display: flex; flex-wrap: wrap; align-items: center; gap: 0.5rem; }
.overtaken > p { flex: 1 1 24rem; max-width: none; margin: 0; }

.workspace { display: grid; grid-template-columns: minmax(0, 1fr); align-items: start; gap: 1.5rem; }

.workspace > aside { width: 100%; max-width: 42rem; margin-inline: auto; }

@media (min-width: 68rem) {
  .workspace { grid-template-columns: minmax(0, 1fr) clamp(30rem, 38%, 38rem); }
  .workspace > aside { position: sticky; top: calc(1rem + var(--notice, 0rem)); }
}

/* A small table of numbers, with their names down the left. */
table.figures { width: 100%; border-collapse: collapse; font-size: 0.875rem; }
.figures :is(th, td) {
  height: auto;
  padding: 0.3rem 0 0.3rem 0.8rem;
  border-bottom: 1px solid color-mix(in srgb, currentColor 16%, transparent);
  background: none;
  color: inherit;
  text-align: right;
  vertical-align: baseline;
  white-space: nowrap;
}
.figures :is(th, td):first-child { padding-left: 0; text-align: left; white-space: normal; }
.figures thead th { font-weight: 600; vertical-align: bottom; }
.figures tbody th { font-weight: 400; }

.toolbar { display: flex; flex-wrap: wrap; align-items: center; justify-content: end; gap: 0.5rem; margin-bottom: 0.6rem; }
.toolbar > p { flex: 1 1 7rem; max-width: none; margin: 0; font-size: 0.875rem; color: var(--muted-foreground); }

dialog.editor { width: min(38rem, 100vw - 1rem); max-width: none; }
dialog.editor.roomy { width: min(64rem, 100vw - 1rem); height: min(48rem, 100dvh - 1rem); max-height: none; }
.editor.roomy > form { display: flex; flex-direction: column; gap: 0.5rem; max-width: none; height: 100%; }
@media (max-width: 34rem), (max-height: 30rem) { dialog.editor.roomy { padding: 0.75rem; } }
/* An earlier toast, such as the complaint about the last sheet, mustn't cover the figures or Apply. */
.editor.roomy .toasts { --toasts-inset: 0.5rem auto auto 0.5rem; }
@media (min-width: 40rem) { .editor.roomy .toasts { --toasts-inset: auto auto 1rem 1rem; } }
.editor footer { position: sticky; bottom: 0; background: var(--popover); box-shadow: 0 2rem 0 var(--popover); }
.editor .extras { display: flex; gap: 0.25rem; margin-right: auto; }
.editor .outcome { margin: 0; padding: 0.6rem 0.8rem; border-radius: var(--radius); background: var(--muted); font-size: 0.9rem; }

.fields { display: grid; grid-template-columns: repeat(6, minmax(0, 1fr)); align-items: end; gap: 0.8rem; }
.fields :is(select, input:not([type="checkbox"])) { width: 100%; min-width: 0; }
.fields > .span-2 { grid-column: span 2; }
.fields > .span-3 { grid-column: span 3; }
.fields > .span-4 { grid-column: span 4; }
.fields > .span-6 { grid-column: span 6; }
.fields > .hint { display: flex; align-items: center; min-height: 2.25rem; margin: 0; font-size: 0.8rem; line-height: 1.3; color: var(--muted-foreground); }
/* Text that isn't a number never reaches the draft, so only the field knows of the mistake. */
.hint .mistake, :has(> :user-invalid) + .hint .advice { display: none; }
:has(> :user-invalid) + .hint .mistake { display: inline; color: var(--heavier); }
.fields > h3 { margin: 0.5rem 0 -0.3rem; font-size: 0.95rem; }

.work [role="tabpanel"] { padding-top: 0.8rem; }
.heavier { color: var(--heavier); }
.lighter { color: var(--lighter); }

.figures .sum :is(th, td) { border-block: 1px solid; font-weight: 700; }
.toolbar > select { width: auto; }
.toolbar > .grow { flex: 1 0 auto; margin-left: 0.5rem; }

/* A statement has its own drawing, so it takes the place of the panel. */
.workspace.reading { grid-template-columns: minmax(0, 1fr); }
.reading [role="tabpanel"] { max-width: 62rem; margin-inline: auto; }

@page { margin: 14mm; }

@media print {
  :root { font-size: 12px; color-scheme: light; background: #fff; }
  .work [role="tabpanel"] { margin-top: 0; padding-top: 0; }
  .app { display: block; padding: 0; }
  .app:has(.statement) > :not(.workspace), .toolbar, [role="tablist"] { display: none; }
  .overtaken { display: none; }
  .figures tr { break-inside: avoid; }
}
