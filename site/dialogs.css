/* The list of nights, and the rules. */
dialog {
  width: min(46rem, 100% - 1rem);
  max-width: none;
  border: 4px solid var(--ink);
  border-radius: 22px 12px 24px 10px / 12px 24px 10px 22px;
  background: var(--linen);
  color: var(--ink);
}

dialog:has(> .dialog-top) { --inset: min(1.3rem, 4vw); padding: 0 var(--inset) var(--inset); scroll-padding-top: 8rem; }
.dialog-top { position: sticky; top: 0; z-index: 1; margin-inline: calc(-1 * var(--inset)); padding: 0.6rem var(--inset) 0.4rem; background: var(--linen); }
.dialog-top button { flex: none; padding-inline: 0.5em; }

dialog h2 { flex: 1; font-size: clamp(1.15rem, 5vw, 1.6rem); }
dialog p { color: inherit; }
dialog.confirm { width: min(26rem, 100% - 2rem); overflow-wrap: anywhere; }
dialog.confirm h2 { margin-bottom: 0.6rem; overflow-x: clip; text-overflow: ellipsis; }

.chapter { display: grid; gap: 0.2rem; }
.tiles { display: grid; grid-template-columns: repeat(auto-fill, minmax(min(13rem, 100%), 1fr)); gap: 0.3rem; }
.tile { justify-content: start; gap: 0.5rem; min-height: 2.9rem; padding: 0.2rem 0.5rem; line-height: 1.15; text-align: start; white-space: normal; }
.tile b { flex: none; min-width: 1.2em; font-size: 1.25rem; text-align: center; }
.tile .about { display: flex; flex: 1; flex-wrap: wrap; gap: 0 0.6rem; }
/* One very wide letter can't be broken. Containing it keeps it from stretching the list sideways. */
.tile .title { width: 100%; contain: inline-size; overflow-x: clip; text-overflow: ellipsis; font-size: 1rem; overflow-wrap: anywhere; white-space: pre-wrap; }
.tile .so-far { font-style: italic; }
.tile small { display: flex; gap: 0.15em; align-items: center; color: inherit; font-size: 0.8rem; }
.tile.solved, .tile.solved:enabled:hover { background: var(--deep-red); color: var(--linen); }
.tile[aria-current="true"] { box-shadow: 0 0 0 2px var(--ink); }
.fewest svg { display: block; width: 1em; height: 1em; fill: #ffd34e; stroke: #ffd34e; }

.made-night { display: flex; gap: 0.2rem; }
.made-night .tile { flex: 1; min-width: 0; }
.made-night .remove { flex: none; padding-inline: 0.5rem; }
.made-night > small { align-self: center; width: min-content; line-height: 1.1; }

.shown-link { width: 100%; font: 0.85rem / 1.3 ui-monospace, monospace; word-break: break-all; }

.rules { display: grid; grid-template-columns: repeat(auto-fit, minmax(min(17rem, 100%), 1fr)); gap: 0.7rem 1.4rem; padding: 0; }
.rules li { display: grid; grid-template-columns: 3.8rem 1fr; gap: 0.7rem; align-items: start; margin: 0; font-size: 1rem; line-height: 1.3; }
