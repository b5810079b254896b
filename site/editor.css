/* Making a night. It fills the window, so that no stray click closes it. */
dialog:has(> .editor) { display: flex; flex-direction: column; gap: 0; width: 100%; height: 100dvh; max-height: none; margin: 0; border: 0; border-radius: 0; background: var(--paper); }
dialog:has(> .editor) .dialog-top { background: var(--paper); }

.editor { display: grid; flex: 1; grid-template: auto minmax(13rem, 1fr) / minmax(0, 1fr); gap: 0.35rem; justify-items: center; text-align: center; }

.title-and-width { display: flex; gap: 0.35rem; align-items: center; width: min(100%, 40rem); white-space: nowrap; }
.title-and-width label { display: flex; flex: 1; gap: 0.4rem; align-items: center; min-width: 0; }
.title-and-width input { width: 100%; min-width: 0; height: 2.6rem; border: 2.5px solid var(--ink); background: var(--linen); }
.title-and-width button { flex: none; width: 2.6rem; padding: 0; }

.board { justify-self: stretch; container-type: size; }
.board svg { display: block; width: 100%; height: 100cqh; stroke-linecap: round; stroke-linejoin: round; touch-action: manipulation; user-select: none; }
.legend, .total { fill: var(--ink); font: 700 40px system-ui, sans-serif; text-anchor: middle; }
.legend { font-size: 24px; font-weight: 400; opacity: 0.7; }
.spot { fill: transparent; outline: none; cursor: pointer; }
.spot.floor { stroke: #17141240; stroke-width: 2; stroke-dasharray: 4 9; }
.spot:focus-visible { fill: #ffd34e55; stroke: var(--cold); stroke-width: 9; stroke-dasharray: none; }

@media (hover: hover) {
  .spot:hover { fill: #ffd34e55; }
}

@container (width < 32rem) or (height < 17rem) {
  .legend { font-size: 37px; }
}

.guidance { font-size: 1rem; font-style: italic; }
.finding { font-weight: 700; }
.guidance.refused, .finding.unfit { color: var(--deep-red); }

.toolbox { display: grid; grid-template-columns: repeat(7, minmax(0, 1fr)); gap: 0.25rem; width: min(100%, 50rem); }
.toolbox label { position: relative; display: flex; align-items: center; justify-content: center; min-height: 2.6rem; border: 2px solid var(--ink); border-radius: 10px 6px 11px 5px / 6px 11px 5px 10px; background: var(--linen); font-size: 1rem; font-weight: 700; line-height: 1.1; }
.toolbox label:has(:checked) { background: #ffd34e; box-shadow: inset 0 0 0 1.5px var(--ink); }
.toolbox label:has(:focus-visible) { outline: 3px solid var(--cold); }
.toolbox input { position: absolute; inset: 0; width: 100%; height: 100%; margin: 0; border-radius: 0; opacity: 0; cursor: pointer; }

.editor .row { justify-content: center; outline: none; }

/* The lines of words keep their height, so that the bed doesn't move under a finger. */
@media (width < 40rem) {
  .editor { margin-inline: -0.5rem; font-size: 1rem; }
  .board { margin-inline: -0.4rem; }
  .guidance, .finding { display: grid; place-content: center; min-height: 2.4em; line-height: 1.2; }
  .editor .row button { padding-inline: 0.5em; font-size: 1rem; }
  .toolbox { gap: 2px; }
  .toolbox label { font-size: 0.75rem; }
}
