@import "stet/look";
@palette { color: #8f9bff }

html, body { margin: 0; height: 100%; overflow: hidden; background: #141d3d; }
main { position: fixed; inset: 0; }
canvas { position: fixed; inset: 0; width: 100%; height: 100%; touch-action: none; cursor: grab; }
main > .alert { position: fixed; top: 45%; left: 50%; translate: -50% -50%; }
canvas.carves { cursor: crosshair; }
canvas.holds { cursor: grabbing; }
dialog h2:focus { outline: none; }
.crosshair { position: fixed; display: grid; translate: -50% -50%; font-size: 1.5rem; color: #fff; filter: drop-shadow(0 0 1px #000) drop-shadow(0 0 1px #000); pointer-events: none; }

.panel {
  padding: 0.4rem;
  border: 1px solid #ffffff1c;
  border-radius: 0.9rem;
  background: #11162ccc;
  backdrop-filter: blur(10px);
}

main > footer {
  position: fixed;
  inset: auto 0 0.75rem;
  display: grid;
  gap: 0.5rem;
  justify-items: center;
  pointer-events: none;
}
main > footer .panel { --gap: 0.25rem; justify-content: center; pointer-events: auto; }
main > footer .segmented { background: #ffffff12; }
main > footer button[aria-pressed="true"] { color: #1a1633; background: #ffe9d6; }
main > footer .alert { align-items: center; margin: 0 0.75rem; padding: 0.35rem 0.7rem; font-size: 0.82rem; pointer-events: auto; }
.hint { margin: 0 3.5rem; padding: 0.1rem 0.7rem; border-radius: 0.7rem; font-size: 0.82rem; text-align: center; color: #c9cdea; background: #11162ccc; }

.totals, .pool { position: fixed; top: 0.75rem; width: 13.5rem; padding: 0.7rem 0.9rem; font-size: 0.85rem; pointer-events: none; }
.totals { left: 0.75rem; }
.pool { right: 0.75rem; }
.panel :is(h1, h2) { margin: 0 0 0.4rem; font: italic 1.15rem/1.3 Georgia, "Times New Roman", serif; color: #ffe9d6; }
.panel dl { display: block; margin: 0; }
.panel dl > div { display: flex; justify-content: space-between; }
.panel :is(dt, dd) { margin: 0; font-weight: normal; }
.panel p { margin: 0.4rem 0 0; font-size: 0.76rem; line-height: 1.35; }

/* The last line is the sum of those above it. */
.totals dl > :last-child { margin-top: 0.2rem; padding-top: 0.2rem; border-top: 1px solid #ffffff50; }

/* None of these may wrap, or a preview would change the card's size. */
.pool :is(h3, dd) { white-space: nowrap; }
.pool h3 { margin: 0 0 0.15rem; font-size: 0.76rem; font-weight: 600; line-height: 1.35; color: #c9cdea; }
.pool :is(.route, .rim):not(:first-child) { margin-top: 0.5rem; padding-top: 0.4rem; border-top: 1px solid #ffffff28; }
.pool dl > div { height: 1lh; column-gap: 0.3em; }
.pool .changed { color: #ffd9a8; }
.stain .dye dt { padding-left: 0.5em; }

.dye dt::before { content: ""; display: inline-block; width: 0.6em; height: 0.6em; margin-right: 0.5em; border-radius: 50%; background: var(--dye); }
.dye-turquoise { --dye: #22d3cc; }
.dye-gold { --dye: #ffc83a; }
.dye-rose { --dye: #ff5f8f; }
.dye-indigo { --dye: #6672ff; }

/* In a short, wide window the hill's foot comes down to the toolbar, so the hint goes beside that. */
@media (min-width: 900px) and (max-height: 960px) and (min-aspect-ratio: 4/3) {
  main > footer { grid-template-columns: 1fr auto 1fr; align-items: end; }
  main > footer .alert { grid-column: 1 / -1; }
  .hint { justify-self: start; max-width: 22rem; margin: 0 0.75rem; line-height: 1.35; text-align: left; }
}

/* In a small window the card's colors share a line, to keep it off the middle of the hill. */
@media (max-width: 640px), (max-height: 560px) {
  .pool :is(.water, .stain) { display: flex; flex-wrap: wrap; column-gap: 0.6em; }
  .pool dl > .dye dt { width: 0.6em; padding: 0; overflow: hidden; white-space: nowrap; }
  .pool :is(.route, .rim):not(:first-child) { margin-top: 0.25rem; padding-top: 0.2rem; }
}

@media (max-width: 640px) {
  .totals, .pool { top: 0.4rem; padding: 0.4rem 0.55rem; font-size: 0.72rem; line-height: 1.25; }
  .panel dt { font-size: inherit; line-height: inherit; }
  .totals { left: 0.4rem; width: min(40% - 0.2rem, 10rem); }
  .pool { right: 0.4rem; width: min(60% - 0.9rem, 12rem); }
  .panel :is(h1, h2) { margin-bottom: 0.15rem; font-size: 0.85rem; }
  .pool :is(h3, p) { margin-block: 0; font-size: 0.68rem; font-weight: normal; line-height: 1.25; }
  .segmented svg { display: none; }
  main > footer { bottom: 0.4rem; gap: 0.25rem; }
  .hint { margin: 0 0.4rem; font-size: 0.72rem; line-height: 1.35; }
}

/* A touch screen's buttons are larger, and would run into those that zoom. */
@media (max-width: 820px) and (pointer: coarse) {
  .segmented svg { display: none; }
}

@media (max-width: 520px) {
  main > footer .panel { --gap: 0px; flex-wrap: nowrap; padding: 0.2rem; }
  main > footer .segmented button { min-width: 0; padding-inline: 1.3vw; font-size: 0.82rem; }
  main > footer .icon { width: 9vw; min-width: 0; max-width: 2.5rem; padding-inline: 0; }
}
