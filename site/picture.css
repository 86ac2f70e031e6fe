/* The strands' colors. The first few differ most, since most braids have few strands. */

.ink-0 { --ink: #e4572e }
.ink-1 { --ink: #1f9a93 }
.ink-2 { --ink: #f0ad1f }
.ink-3 { --ink: #5468d4 }
.ink-4 { --ink: #c957a8 }
.ink-5 { --ink: #7bb238 }
.ink-6 { --ink: #4db4e8 }
.ink-7 { --ink: #a3714a }
.ink-8 { --ink: #f490a0 }
.ink-9 { --ink: #9a72e0 }
.ink-10 { --ink: #84909c }
.ink-11 { --ink: #2f7d45 }

.picture { display: block; width: 100%; height: 100%; user-select: none }
.picture text { text-anchor: middle; dominant-baseline: central }

.rope, .rope-edge { fill: none; stroke-linecap: round; stroke-linejoin: round; transition: stroke 0.5s }
.rope { stroke: var(--ink); stroke-width: 9 }
.rope-edge { stroke: color-mix(in oklab, var(--ink) 62%, black); stroke-width: 12 }

.symbol-label { fill: var(--muted-foreground); font: italic 1em var(--font-math) }

.tag circle { fill: var(--paper); stroke: var(--ink); stroke-width: 3; transition: stroke 0.5s }
.tag text { fill: var(--foreground); font-size: 11.5px; font-weight: 700 }

.rope.faded { stroke: color-mix(in oklab, var(--ink) 12%, var(--paper)) }
.rope-edge.faded { stroke: color-mix(in oklab, var(--ink) 28%, var(--paper)) }
.arrows { fill: none; stroke: #fffc; stroke-width: 1.4; stroke-linecap: round; stroke-linejoin: round }

.sign { pointer-events: none }
.sign circle { fill: var(--foreground) }
.sign .ring { fill: none; stroke: var(--foreground); stroke-width: 1.2 }
.sign text { fill: var(--paper); font-size: 15px; font-weight: 700 }

.glow { fill: var(--highlight) }
.symbol-label.lit { fill: var(--foreground); font-weight: 700 }
.target { fill: transparent; cursor: pointer }
.target:hover { stroke: var(--muted-foreground); stroke-dasharray: 2 4 }
