/* The drawings in src/art. Everything is black ink, except for the blanket and the cold. */
.picture { display: block; width: 100%; max-height: 100cqh; overflow: visible; stroke-linecap: round; stroke-linejoin: round; }

.night .picture { cursor: grab; touch-action: pan-y pinch-zoom; user-select: none; }

.ink { fill: var(--ink); }
.wash, .sheet { fill: var(--linen); }
.grid { fill: none; stroke: var(--ink); stroke-width: 2; opacity: 0.16; }
.pillow { opacity: 0.35; }
.gap { opacity: 0.6; }

.cloth { fill: var(--red); opacity: 0.89; }
.knees .cloth { fill: #e2603a; }
.stitch, .knit, .strain { fill: none; stroke: var(--linen); }
.stitch { stroke-width: 3.5; stroke-dasharray: 9 11.5; }
.knit { stroke-width: 3; opacity: 0.45; }
.strain { stroke: var(--ink); stroke-width: 3; stroke-dasharray: 60 14 22 14; }
.thread { fill: none; stroke: var(--red); stroke-width: 4; }
.fold .wash, .cocoon .wash { fill: var(--deep-red); }
.band { fill: #f7c9a8; }
.tag { font: 700 27px system-ui, sans-serif; }
.tag rect { fill: var(--linen); stroke: var(--ink); stroke-width: 3; }
.tag text { fill: var(--ink); text-anchor: middle; }
.unwind { fill: none; stroke: var(--ink); stroke-width: 3.5; }

/* On a phone, the widest bed is drawn at 0.31 of its size. This keeps its counts above 11 pixels. */
@container (width < 32rem) or (height < 17rem) {
  .tag { font-size: 37px; }
  .unwind { scale: 1.4; }
}

.shiver { fill: none; stroke: var(--cold); stroke-width: 4.5; animation: shiver 0.24s steps(2) infinite; }
.icy .foot .wash { fill: #9fd3f2; }
.snowflake circle { fill: var(--cold); stroke: var(--linen); stroke-width: 3; }
.snowflake .ink, .highlight .ink { fill: var(--linen); }

.forecast rect { fill: #ffd34e38; stroke: var(--ink); stroke-width: 4; stroke-dasharray: 2 10; }
.forecast > g { opacity: 0.45; }

.cat .wash { fill: var(--ink); }
.cat .tail { transform-origin: 36px 10px; animation: swish 3s ease-in-out infinite alternate; }

@keyframes shiver { from { translate: -2px 0; } to { translate: 4px 0; } }
@keyframes swish { to { rotate: -9deg; } }

.cat.glaring { animation: bristle 0.5s; }
.cat.glaring .tail { animation-duration: 0.2s; }
.jolted .splat path { animation: splat 0.22s 0.08s ease-out backwards; }
.jolted { animation: jolt 0.12s 0.1s 3; }

@keyframes bristle { 30% { scale: 1.5; } }
@keyframes splat { from { scale: 0; } 70% { scale: 1.12; } }
@keyframes jolt { 25% { translate: -7px 4px; } 75% { translate: 6px -4px; } }

@media (prefers-reduced-motion: reduce) {
  * { animation: none !important; }
}
