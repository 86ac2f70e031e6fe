@import "stet/look";

@palette { color: #1f6f78; gray: warm }

:root {
  --radius: 10px;
  --font-heading: "Iowan Old Style", Charter, Cambria, Georgia, "Liberation Serif", serif;
  --font-math: "STIX Two Text", Cambria, "Times New Roman", "DejaVu Serif", serif;
  --desk: light-dark(#f3eee4, #151413);
  --paper: light-dark(#fffdf8, #201e1c);
  --highlight: light-dark(#ffe28a, #6b5410);
  --good: light-dark(#1d7343, #6fd39a);
  --doubt: light-dark(#9a4a00, #f2b066);
}

body { background: var(--desk) }

/* The frame */

.app { display: flex; flex-direction: column; height: 100dvh; min-height: 42rem; padding: 0 1rem 1rem }
.top { display: flex; flex-wrap: wrap; align-items: center; gap: 0.25rem; padding: 0.625rem 0.25rem }
.top h1 { display: flex; align-items: center; gap: 0.625rem; margin: 0 auto 0 0; font-size: 1.375rem }
.top img { width: 1.75rem }

main {
  flex: 1;
  min-height: 0;
  display: grid;
  grid-template: "editor stage" minmax(0, 1fr) / minmax(20rem, 27%) minmax(0, 1fr);
  gap: 0.75rem;
}

.panel {
  display: flex;
  flex-direction: column;
  gap: 0.625rem;
  min-width: 0;
  padding: 0.75rem 1rem;
  border: 1px solid var(--border);
  border-radius: 14px;
  background: var(--paper);
}

.panel > header { display: flex; flex-wrap: wrap; align-items: center; gap: 0.25rem 0.5rem; min-height: 2rem }
.panel h2 { margin: 0 auto 0 0; font-size: 1.125rem }
.panel p { margin: 0 }
.hint { color: var(--muted-foreground); font-size: 0.8125rem }

/* The editor */

.editor { grid-area: editor; --code-min-height: 8rem; --code-max-height: 12.5rem }

/* The stage */

.stage { grid-area: stage }
.stepper { display: flex; align-items: center; font-size: 0.875rem }
.stepper output { min-width: 4.5rem; text-align: center }
.easel { position: relative; flex: 1; min-height: 0; display: grid; grid-template: minmax(0, 1fr) / minmax(0, 1fr) }
.caution { position: absolute; inset: auto auto 0 0; color: var(--doubt); font-size: 0.875rem }
