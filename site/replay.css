/* The wrestling match, and the morning after. */
.game.wrestling { background: var(--ink); color: var(--linen); }
.wrestling h1 { --ink: var(--linen); }
.game.wrestling .news { background: none; }
.wrestling .gap { --ink: #b5ab9c; }
.wrestling .bedside > button { margin-top: 0.6rem; }
.wrestling .picture { animation: quake 0.42s linear infinite; }

.call {
  color: #ffd34e;
  font: italic 900 clamp(1.5rem, 4.4vw, 3.1rem) / 1.05 Impact, "Arial Black", system-ui, sans-serif;
  text-shadow: 0.07em 0.07em 0 var(--red);
  text-transform: uppercase;
  rotate: -2deg;
  animation: slam 0.14s ease-out;
}

.rope { fill: none; stroke: var(--red); stroke-width: 7; }
.rope.middle { stroke: var(--linen); }
.post { fill: var(--red); stroke: var(--linen); stroke-width: 6; }
.puff { fill: var(--linen); stroke: var(--ink); stroke-width: 5; }
.star { fill: #ffd34e; stroke: var(--ink); stroke-width: 3; }
.fan { animation: cheer 0.2s ease-out infinite alternate; }
.flail { animation: flail 0.16s ease-in-out infinite alternate; }
.dust { animation: billow 0.24s ease-in-out infinite alternate; }

.game.morning { background: #fbe6a8; }
.sunbeams { fill: #fff6d6; opacity: 0.7; pointer-events: none; animation: dawn 2.5s ease-out; }

.remarks { display: grid; grid-template-columns: 1fr 1fr; gap: 1rem; align-items: end; max-width: 40rem; }

.remark {
  position: relative;
  padding: 0.5em 1em;
  border: 3px solid var(--ink);
  border-radius: 26px 18px 28px 16px / 18px 28px 16px 26px;
  background: var(--linen);
  font-size: clamp(1rem, 3vw, 1.3rem);
  line-height: 1.25;
  text-wrap: balance;
  animation: speak 0.3s 0.4s backwards;
}

.remark.otto { animation-delay: 1.4s; }

.remark::after {
  content: "";
  position: absolute;
  bottom: -11px;
  left: 66%;
  width: 18px;
  height: 18px;
  border: solid var(--ink);
  border-width: 0 3px 3px 0;
  background: inherit;
  rotate: 45deg;
}

.remark.otto::after { left: 28%; }
.verdict { margin: 0.6rem 0; font-size: 1.2rem; }

@keyframes quake {
  20% { transform: translate(-6px, 3px) rotate(-0.9deg); }
  45% { transform: translate(5px, -5px) rotate(0.5deg); }
  75% { transform: translate(3px, 4px) rotate(1deg); }
}
@keyframes slam { from { scale: 1.5; } }
@keyframes cheer { to { translate: 0 -16px; rotate: 10deg; } }
@keyframes flail { from { rotate: -45deg; } to { rotate: 50deg; } }
@keyframes billow { from { scale: 0.4; } to { scale: 0.85; } }
@keyframes dawn { from { opacity: 0; rotate: -14deg; } }
@keyframes speak { from { opacity: 0; scale: 0.6; translate: 0 1rem; } }
