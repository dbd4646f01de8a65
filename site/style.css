@import "stet/look";

/* The colors are those of a cutting mat, with its yellow markings. */
@palette { color: #17614f; gray: warm }

:root {
  --mat: #164a3f;
  --marking: #ffd666;
  --desk: light-dark(#f6f2e9, #0f1110);
  --secondary: light-dark(#ebe7dc, #2e2b27);
  --primary-text: light-dark(#17614f, #7cc4ad);
  --paper-shadow: 0 1px 2px #0003, 0 4px 14px #0002;
  --font-heading: Georgia, "Liberation Serif", serif;
  --gutter: max(1rem, (100vw - 76rem) / 2);
}

/* The frame */

.app { min-height: 100dvh; background: var(--desk) }
.app main { padding: 1.5rem var(--gutter) 3rem }

.onward { display: flex; margin: 1.5rem 0 0 auto }

.masthead {
  display: flex;
  flex-wrap: wrap;
  gap: 0.5rem 2rem;
  align-items: center;
  justify-content: space-between;
  padding: 1rem var(--gutter) 0.75rem;
  background: var(--mat);
  color: white;
}

.masthead h1 { display: flex; gap: 0.6rem; align-items: center; margin: 0; font-size: 1.6rem }
.masthead h1 svg { color: var(--marking) }

.totals { display: flex; flex-wrap: wrap; gap: 0.4rem; margin: 0; padding: 0; list-style: none }
.totals li { margin: 0; padding: 0.15rem 0.7rem; border-radius: 1rem; background: #ffffff1f; font-size: 0.85rem }

.app [role="tablist"] {
  gap: 0.15rem;
  margin: 0;
  padding: 0 var(--gutter);
  border: 0;
  background: var(--mat);
  box-shadow: none;
}

.app [role="tab"] {
  margin: 0;
  padding: 0.65rem 1.1rem;
  border: 0;
  border-radius: 0.5rem 0.5rem 0 0;
  color: #d5e8e2;
  box-shadow: none;
}

.app [role="tab"][aria-selected="true"] { background: var(--desk); color: var(--foreground) }
.app [role="tabpanel"] { margin: 0; padding: 0 }

/* What the steps share */

.step { display: grid; gap: 1.5rem; align-items: start; grid-template-columns: minmax(0, 1fr) }
.step h2 { font-family: var(--font-heading); font-size: 1.6rem }
.step .card h2 { font-size: 1.3rem }
.pair { display: grid; gap: 1rem; grid-template-columns: repeat(2, minmax(0, 1fr)); align-items: end }
.choices { display: flex; flex-flow: row wrap; gap: 0.4rem 1.2rem }
.light-table { container-type: inline-size }
.both-sides { width: 100cqw; padding: 1.25rem 1.25rem 3.5rem; border-radius: var(--radius); background: var(--mat) }
p.empty { padding: 5rem 2rem; border: 2px dashed var(--border); border-radius: 0.75rem; background: var(--card); font-size: 1.05rem }
.remove { align-self: start; justify-self: start }

.version {
  margin-bottom: 1.25rem;
  padding: 0.5rem 0.5rem 0.5rem 1rem;
  border-radius: var(--radius);
  background: color-mix(in srgb, var(--marking) 30%, var(--card));
}

.early-copy { flex-basis: 100%; margin: 0 }
.early-copy:has(+ .step, + .empty, + .stack) { margin-bottom: 1.25rem }

.swatch {
  display: inline-block;
  flex: none;
  width: 0.8rem;
  height: 0.8rem;
  border-radius: 0.2rem;
  background: hsl(var(--hue) 52% 42%);
}

.picker { display: grid; gap: 0.4rem; grid-template-columns: minmax(0, 1fr); margin: 0; padding: 0; list-style: none }

.picker:not(:has(.plain)) { display: none }

.picker > li {
  margin: 0;
  padding: 0 0.4rem;
  border: 1px solid var(--border);
  border-radius: var(--radius);
  background: var(--card);
}

.picker > li:has(.plain[aria-pressed="true"]) { border-color: var(--primary-text); box-shadow: 0 0 0 1px var(--primary-text) }
.picker .plain { display: flex; gap: 0.5rem; align-items: center; flex: 1; min-width: 0; padding: 0.65rem 0.4rem; text-align: start }
.picker strong { overflow-wrap: anywhere }
.picker small { margin-inline-start: auto; color: var(--muted-foreground); white-space: nowrap }

@media (min-width: 62rem) {
  .three-up { grid-template-columns: 16.5rem minmax(0, 1.25fr) minmax(0, 1fr) }
  .two-up { grid-template-columns: minmax(0, 1.3fr) minmax(0, 1fr); gap: 2.5rem }
  .side-by-stage { grid-template-columns: minmax(0, 1fr) minmax(0, 1.9fr) }
  .preview { position: sticky; top: 1rem }
  .three-up > .empty { grid-column: span 2 }
}

@media (max-width: 47rem) {
  .app [role="tablist"] { flex-wrap: wrap; padding-bottom: 0.6rem }
  .app [role="tab"] { padding: 0.5rem 0.8rem; border-radius: 0.5rem }
}

/* Paper */

.printout { display: none }

@media print {
  .app { display: none }
  html, body { margin: 0; padding: 0; background: white }
  .printout { display: block; print-color-adjust: exact }

  /* A page is a little short of the paper, since one that spilled over would shift every back. */
  .page { width: var(--width); height: calc(var(--height) - 1mm); overflow: hidden; contain: strict }
  .page + .page { break-before: page }

  .paper-a4 { page: a4-portrait }
  .paper-a4.landscape { page: a4-landscape }
  .paper-letter { page: letter-portrait }
  .paper-letter.landscape { page: letter-landscape }
  .paper-legal { page: legal-portrait }
  .paper-legal.landscape { page: legal-landscape }
  .paper-a3 { page: a3-portrait }
  .paper-a3.landscape { page: a3-landscape }
}

@page a4-portrait { size: a4 portrait; margin: 0 }
@page a4-landscape { size: a4 landscape; margin: 0 }
@page letter-portrait { size: letter portrait; margin: 0 }
@page letter-landscape { size: letter landscape; margin: 0 }
@page legal-portrait { size: legal portrait; margin: 0 }
@page legal-landscape { size: legal landscape; margin: 0 }
@page a3-portrait { size: a3 portrait; margin: 0 }
@page a3-landscape { size: a3 landscape; margin: 0 }
