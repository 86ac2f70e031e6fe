@import "stet/look";

@palette { color: #1f6f78; gray: warm }

:root {
  --radius: 10px;
  --font-heading: Cambria, "Noto Serif", "Times New Roman", serif;
  --font-math: "STIX Two Text", Cambria, "Times New Roman", "DejaVu Serif", serif;
  --desk: light-dark(#f3eee4, #151413);
  --paper: light-dark(#fffdf8, #201e1c);
  --background: var(--paper);
  --highlight: light-dark(#ffe28a, #6b5410);
  --good: light-dark(#1d7343, #6fd39a);
  --doubt: light-dark(#9a4a00, #f2b066);
}

body { background: var(--desk) }

/* The frame */

.app { display: flex; flex-direction: column; height: 100dvh; min-height: 42rem; padding: 0 1rem 1rem }
.top { display: flex; flex-wrap: wrap; align-items: center; gap: 0.25rem; padding: 0.625rem 0.25rem }
.top h1 { display: flex; align-items: center; gap: 0.625rem; margin: 0 auto 0 0; font-size: 1.375rem }
.top img { width: 1.75rem }
.menu-heading { margin: 0; padding: 0.5rem 0.5rem 0.125rem; color: var(--muted-foreground); font-size: 0.75rem }
.sheet-caption { padding-block: 0.25rem; white-space: normal; overflow-wrap: anywhere }

/* The warning about storage comes with Stet's notice that saving has failed, which would cover it. */
.toasts:has([data-kind="warning"]) { --toasts-inset: auto 1rem 6rem auto }

main {
  flex: 1;
  min-height: 0;
  display: grid;
  grid-template:
    "editor     stage facts" auto
    "derivation stage facts" minmax(0, 1fr)
    "derivation bench bench" auto
    / minmax(18rem, 29%) minmax(0, 1fr) 16rem;
  gap: 0.75rem;
}

.panel {
  display: flex;
  flex-direction: column;
  gap: 0.625rem;
  min-width: 0;
  padding: 0.75rem 1rem;
  border: 1px solid var(--border);
  border-radius: 14px;
  background: var(--paper);
}

.panel > header { display: flex; flex-wrap: wrap; align-items: center; gap: 0.25rem 0.5rem; min-height: 2rem }
.panel h2 { margin: 0 auto 0 0; font-size: 1.125rem }
.panel p { margin: 0 }
.hint { color: var(--muted-foreground); font-size: 0.8125rem }

/* The editor */

.editor { grid-area: editor; --code-min-height: 9.5rem; --code-max-height: 9.5rem }

/* The look makes selected text white, but the field selects with a pale wash that lets marks show through. */
.editor textarea::selection { color: var(--foreground) }

.near-verdict { min-height: 1.75rem }
.near-verdict .step { padding: 0 }
.near-verdict p { min-width: 0 }
.near-verdict .math { max-width: 100%; overflow-x: clip; text-overflow: ellipsis; white-space: nowrap }

/* The stage */

.stage { grid-area: stage }
.stage > header h2 { margin: 0 }
.stepper { display: flex; margin-left: auto; align-items: center; font-size: 0.875rem }
.stepper output { min-width: 4.5rem; text-align: center }
.easel { position: relative; flex: 1; min-height: 0; display: grid; grid-template: minmax(0, 1fr) / minmax(0, 1fr) }
.viewport { position: relative; display: grid; grid-template: minmax(0, 1fr) / minmax(0, 1fr); outline: none }
.more { position: absolute; inset-block: 0 3rem; display: flex; align-items: center; pointer-events: none }
.more.left { left: 0; background: linear-gradient(to right, var(--paper), transparent) }
.more.right { right: 0; background: linear-gradient(to left, var(--paper), transparent) }
.more button { border: 1px solid var(--border); background: var(--paper); pointer-events: auto }
.caution { position: absolute; inset: auto auto 0 0; color: var(--doubt); font-size: 0.875rem }

/* What's counted */

.facts { grid-area: facts; overflow-y: auto; font-size: 0.875rem }
.facts > * { flex: none; margin: 0 }
.facts h2 { line-height: 2rem }
.facts h3, .figures dt { color: var(--muted-foreground); font-size: 0.8125rem; font-weight: 400 }
.facts ul { display: flex; flex-wrap: wrap; gap: 0.375rem 1rem; padding: 0; list-style: none }
.facts li { margin: 0 }
.figures { display: flex; gap: 1.5rem }
.figures dd { margin: 0; font: 1.75rem var(--font-heading) }
.pair { display: inline-flex; gap: 0.25rem }
.facts .linkings { margin-inline: -0.5rem }
.linkings td { font-weight: 600 }
.linkings tr:has([aria-pressed="true"]) { --row-background: color-mix(in oklab, var(--highlight) 45%, var(--paper)) }
.sum { font: 1.375rem var(--font-heading) }
.facts .working { position: sticky; bottom: -0.75rem; z-index: 3; margin-block: -0.5rem -0.75rem; padding-block: 0.5rem 0.75rem; background: var(--paper) }

.bead {
  display: inline-grid;
  place-items: center;
  width: 1.5rem;
  height: 1.5rem;
  border: 3px solid var(--ink);
  border-radius: 50%;
  font-size: 0.75rem;
  font-weight: 700;
  line-height: 1;
}

/* The derivation */

.math { font: italic 1.25rem var(--font-math) }
.derivation { grid-area: derivation }
.steps { flex: 1; outline: none; margin: 0 -0.5rem; padding: 2px; overflow-y: auto; list-style: none }
.steps li { margin: 0 }
.line { display: flex; justify-content: start; align-items: baseline; gap: 0.625rem; width: 100%; padding: 0.375rem 0.5rem; border-radius: 8px; text-align: start; white-space: normal }
.line:hover { background: var(--muted) }
.line[aria-current] { background: color-mix(in oklab, var(--primary) 13%, var(--paper)) }
.line-number { flex: none; width: 1.25rem; color: var(--muted-foreground); font-size: 0.75rem; text-align: center }
.tilde { flex: none; font: 1.25rem var(--font-math) }
.mistake { color: var(--destructive); font-size: 0.875rem }

.step { display: flex; gap: 0.625rem; padding: 0.25rem 0.5rem; color: var(--muted-foreground); font-size: 0.8125rem }
.step > svg { flex: none; width: 1.25rem; height: 1rem; margin-top: 0.125rem }
.step strong { margin-right: 0.25rem }
.step .math { display: inline-block; color: var(--muted-foreground); font-size: 1.0625rem }
.step small { display: block; color: var(--muted-foreground); font-size: inherit }
.step .link { font-size: inherit }
.accepted { color: var(--good) }
.rejected { color: var(--doubt) }

.conclusion { padding: 0.5rem 0.75rem; border-radius: 8px; background: var(--muted); font-size: 0.875rem }
.conclusion.shown { background: color-mix(in oklab, var(--good) 12%, var(--paper)); color: var(--good); font-weight: 600 }

/* Selecting and rewriting */

.bench { grid-area: bench; outline: none }
.bench > header { flex-wrap: nowrap; align-items: baseline; gap: 0.75rem }
.bench > header > button { align-self: start; margin-top: 0.25rem }
.strip { flex: 1; display: flex; flex-wrap: wrap; gap: 3px; max-height: 5rem; padding: 3px; overflow-y: auto; user-select: none }
.symbol { min-width: 2.5rem; height: 2.125rem; padding: 0 0.375rem; border: 1px solid var(--border); border-radius: 7px; text-align: center }
.symbol:hover { background: var(--muted) }
.symbol[aria-pressed="true"] { border-color: color-mix(in oklab, var(--highlight) 70%, var(--foreground)); background: var(--highlight); color: var(--foreground) }

/* Its height mustn't depend on the selection, or the strip and the drawing would move under the pointer. */
.choices { flex: none; display: flex; flex-direction: column; gap: 0.625rem; height: 7rem }
.bench .empty { flex: 1; display: grid; place-content: center; padding: 0; font-size: 0.875rem }
.advice { display: flex; flex-wrap: wrap; align-items: center; gap: 0.25rem; margin: -0.375rem 0 }
.advice .hint { flex: 1 1 14rem }
.offers { display: flex; gap: 0.5rem; margin: 0 -3px; padding: 3px; overflow: auto; scrollbar-width: thin; list-style: none }
.offers li { flex: none; margin: 0 }
.offer { gap: 0.875rem; height: 3.75rem; padding: 0 0.75rem; text-align: start }
.offer small { margin-left: 0.25rem; color: var(--muted-foreground); font-weight: 400 }
.offer .math { display: block; font-size: 1.125rem }
.thumbnail { display: flex; align-items: center; gap: 0.25rem; color: var(--muted-foreground) }
.thumbnail .side { width: 4.25rem; height: 2.875rem }

/* The help sheet */

.help { width: min(46rem, 100vw - 1.5rem); max-width: none; background: var(--paper); font-size: 0.875rem }
.help header { display: flex; align-items: center; justify-content: space-between }
.help h2 { font: 700 1.25rem var(--font-heading) }
.notation { display: grid; grid-template-columns: minmax(6rem, 11.5rem) minmax(50%, 1fr); gap: 0.375rem 1rem }
.notation dt { display: flex; flex-wrap: wrap; align-content: start; gap: 0.25rem }
.notation dd, .sample p { margin: 0 }
.sample { display: flex; flex-wrap: wrap; align-items: center; gap: 0.25rem 1rem }
.sample .thumbnail { width: 11.5rem }
.sample p { flex: 1 1 16rem }

/* On a narrow screen, the panels go in one column and the page scrolls. */

@media (width < 60rem) {
  .app { height: auto; padding: 0 0.5rem 1rem }
  main { grid-template: "editor editor" "stage facts" 30rem "bench bench" "derivation derivation" / minmax(0, 1fr) 15rem; gap: 0.5rem }
  .panel { padding: 0.625rem 0.75rem }
  .editor { --code-min-height: 6rem }
}

@media (width < 40rem) {
  .top h1 { width: 100% }
  .top > button, .top > a { padding-inline: 0.4375rem; font-size: 0.8125rem }
  main { grid-template: "editor" "stage" "bench" "facts" "derivation" / minmax(0, 1fr) }
  .easel { flex: none; height: min(100vw, 28rem) }
  .stage > header .primary { flex: 1 0 100% }
  .bench > header { flex-wrap: wrap; gap: 0.25rem }
  .strip { flex-basis: 100%; order: 1; max-height: 9rem }
  .symbol { height: 2.5rem }
  .choices { height: 14rem }
  .advice { margin: 0 }
  .advice .hint { flex-basis: 100% }
  .offers { flex-direction: column }
  .offer { justify-content: start; width: 100%; height: auto; padding-block: 0.375rem; white-space: normal }
  .offer small { white-space: nowrap }
  .offer .side { width: 3.25rem }
}
