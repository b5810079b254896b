@import "stet/look";
@import "./picture.css";
@import "./replay.css";
@import "./dialogs.css";
@import "./editor.css";

@palette { color: #d8452b; gray: warm; buttons: ink }

:root {
  color-scheme: light;
  --ink: #171412;
  --paper: #efe8d8;
  --linen: #fdfaf2;
  --red: #d8452b;
  --deep-red: #a52c1a;
  --cold: #2f7fb5;
  --font-sans: "Iowan Old Style", "Palatino Linotype", Palatino, Georgia, "Liberation Serif", serif;
  --font-heading: var(--font-sans);
  --font-size: 1.125rem;
}

html { background: var(--paper); }
h1, h2, h3 { margin: 0; }

.game {
  display: grid;
  grid-template: auto auto minmax(14rem, 1fr) auto / minmax(0, 1fr);
  min-height: 100dvh;
  padding: 0.9rem 1.5rem 0.6rem;
  overflow: clip;
  background: var(--paper);
  color: var(--ink);
  transition: background-color 0.6s;
}

/* The uneven corners make a border look drawn by hand. */
button {
  height: auto;
  min-height: 2.6rem;
  border: 2.5px solid var(--ink);
  border-radius: 14px 8px 16px 7px / 8px 16px 7px 14px;
  background: var(--linen);
  color: var(--ink);
  font-weight: 700;
  touch-action: manipulation;
}

button:enabled:hover { background: #fbe3c9; }
button:enabled:active { translate: 0 2px; }
button:disabled { opacity: 0.35; }
button.primary { background: var(--ink); color: var(--linen); }
button.primary:enabled:hover { background: var(--deep-red); }
button.ghost { border-color: transparent; background: none; color: inherit; }

.masthead { z-index: 1; display: flex; flex-wrap: wrap; gap: 0.25rem 1rem; align-items: center; justify-content: space-between; }
.masthead h1 svg { display: block; width: min(21rem, 86vw); }
.red .ink { fill: var(--red); }

/* The parts above and below the bed keep their height, so that the bed doesn't jump about. */
.marquee { z-index: 1; display: grid; place-content: center; min-height: 6.6rem; text-align: center; }
.marquee h2 { font-size: 1.8rem; }
.marquee h2 span { margin-right: 0.3em; color: var(--deep-red); font-style: italic; font-weight: 400; }
.marquee .copy-link { justify-self: center; min-height: 2rem; margin-top: 0.25rem; padding-block: 0; font-size: 1rem; }
.marquee > p { max-width: 40rem; line-height: 1.3; text-wrap: balance; }

/* A title that would push the bed down ends in an ellipsis. The padding leaves room for accents. */
.marquee .made {
  display: -webkit-box;
  -webkit-box-orient: vertical;
  -webkit-line-clamp: 3;
  margin-top: -0.3em;
  padding-top: 0.3em;
  overflow: hidden;
  overflow-wrap: anywhere;
  line-height: 1.15;
  white-space: pre-wrap;
}

.waiting { grid-area: 2 / 1 / -1 / -1; place-self: center; font-style: italic; }
.stage { display: grid; place-items: center; container-type: size; }

.bedside { z-index: 1; display: grid; gap: 0.4rem; align-content: start; justify-items: center; min-height: 8.6rem; text-align: center; }
.news { min-height: 1.5em; padding: 0 0.5em; border-radius: 0.5em; font-style: italic; }
.news strong, .unsaved { color: var(--deep-red); }
.news:not(:empty) { background: var(--paper); }

.controls { display: grid; grid-template-columns: auto auto auto; justify-content: space-between; width: min(100%, 60rem); }
.pad { display: grid; grid-template-columns: 3.8rem 3.8rem 3.8rem; gap: 0.2rem 0.4rem; align-items: center; }
.warmth { grid-column: 1 / -1; font-size: 1rem; white-space: nowrap; }
.warmth.chilly { color: #1d5f8c; }
.warmth b { color: var(--ink); }
.roll { flex-direction: column; gap: 0; height: 4rem; padding: 0; }
.roll.hinted, .roll.hinted:enabled:hover { background: #ffd34e; }
.roll svg { width: 2rem; height: 2rem; stroke-width: 3.5; }
.roll kbd { padding: 0; border: 0; background: none; box-shadow: none; font: 0.75rem system-ui, sans-serif; }
.tools { display: grid; gap: 0.2rem; grid-template-rows: 4rem auto; align-items: center; }
.tools .row { justify-content: center; }
.tally { font-size: 1rem; }

@media (width < 50rem) {
  .game { grid-template-rows: auto auto minmax(12rem, 1fr) auto; padding: 0.75rem 0.5rem; }
  .masthead { justify-content: space-around; }
  .marquee { min-height: 7.2rem; }
  .marquee h2 { font-size: 1.4rem; }
  .marquee .made { font-size: 1.2rem; }
  .marquee > p, .news { font-size: 1rem; }
  .bedside { min-height: 14.2rem; }
  .bedside .row { justify-content: center; }
  .news { min-height: 2.5em; line-height: 1.25; }
  .controls { grid-template-columns: auto auto; gap: 0.5rem; justify-content: space-around; }
  .pad { grid-template-columns: repeat(3, min(3.6rem, 13.5vw)); gap: 0.2rem; }
  .warmth { display: flex; gap: 0.25em; justify-content: center; font-size: 0.85rem; }
  .tools { grid-area: 2 / 1 / 3 / 3; grid-template-rows: auto auto; }
  .tools button, .masthead button { padding-inline: 0.5em; }
}

/* On a short phone, the bed gets all the room that can be spared. */
@media (width < 32rem) and (height < 44rem) {
  .game { padding-block: 0.3rem; }
  .marquee { min-height: 6.2rem; }
  .marquee:has(.unsaved) .made { -webkit-line-clamp: 2; }
  .stage { margin-inline: -0.5rem; }

  /* Stet would lengthen the page by the height of its own notice, which can be dismissed. */
  body { padding-bottom: 0; }
}

/* On a phone that's held sideways, the bed goes between the two pads. */
@media (height < 32rem) and (orientation: landscape) {
  .game { grid-template: auto minmax(9rem, 1fr) auto auto / 11rem minmax(0, 1fr) 11rem; padding: 0.4rem 0.75rem; }
  .masthead { align-content: start; justify-content: start; }
  .masthead h1 svg { width: 10.5rem; }
  .masthead .row { gap: 0; }
  .masthead button { padding-inline: 0.3em; font-size: 0.9rem; }
  .masthead button svg { display: none; }
  .marquee { grid-area: 1 / 2 / 2 / 4; min-height: 4.4rem; }
  .marquee h2 { font-size: 1.2rem; }
  .marquee > p, .remark, .news, .tally, .warmth { min-height: 1.3em; font-size: 0.85rem; line-height: 1.3; }
  .stage { grid-area: 2 / 2; }
  .bedside, .controls { display: contents; }
  .bedside > * { z-index: 1; grid-column: 1 / -1; justify-self: center; margin: 0; }
  .news, .verdict { grid-row: 3; }
  .pad { z-index: 1; grid-area: 2 / 1; grid-template-columns: repeat(3, 1fr); align-self: center; }
  .pad.otto { grid-column: 3; }
  .tools { z-index: 1; display: flex; grid-area: 4 / 1 / 5 / 4; gap: 1rem; justify-content: center; }
}

@media (hover: none) and (pointer: coarse) {
  .roll kbd { display: none; }
}
