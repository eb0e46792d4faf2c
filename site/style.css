@import "stet/look";

/* The palette is worked out when the page is built, so it can't read --gold. */
@palette { color: #e0a84e; gray: warm }

:root {
  --font-heading: "Iowan Old Style", "Palatino Linotype", Palatino, Georgia, serif;
  --cream: #f4e6cc;
  --gold: #e0a84e;
  --brown: #17110e;
  --gold-line: color-mix(in srgb, var(--gold) 25%, transparent);
}

/* ---- The world ---- */

html, body { margin: 0; height: 100%; overflow: hidden; background: #120d0b; }
canvas { position: fixed; inset: 0; width: 100%; height: 100%; touch-action: none; }

/* Only while there's a zoom to undo, since otherwise a second finger would end a stroke. */
canvas.zoomed-in { touch-action: pinch-zoom; }

canvas.over-sock { cursor: grab; }
canvas.over-clump { cursor: zoom-in; }
.no-gpu { position: fixed; inset: 45% auto auto 50%; translate: -50%; }

/* ---- Awards and swatches, wherever they appear ---- */

.award { display: flex; align-items: center; gap: 0.25rem; font-weight: 600; }
.award-first { color: #ffd36b; }
.award-second { color: #d5dde8; }
.award-third { color: #eba06a; }
.award-featherweight { color: #8fd3ff; }
.award-crumb_catcher { color: #8fdc8a; }
.award-purebred { color: #ff9bbd; }
.award-dynasty { color: #c9a4ff; }

.swatch { display: inline-block; flex: none; width: 0.7rem; height: 0.7rem; border: 1.5px solid var(--dye); border-radius: 50%; background: var(--dye); }
.swatch.lacking { background: none; opacity: 0.55; }
.kind-hair { --dye: #c9a47c; }
.kind-fur { --dye: #e6d9bd; }
.kind-lint { --dye: #a9adb8; }
.kind-crumb { --dye: #b9803f; }
.kind-red_wool { --dye: #e63b36; }
.kind-gold_wool { --dye: #ffb52e; }
.kind-green_wool { --dye: #4cc67c; }
.kind-blue_wool { --dye: #3a9bf8; }
.kind-violet_wool { --dye: #a15df2; }
.kind-pink_wool { --dye: #fd86bb; }

/* ---- The header: the title, the shelf, the score and two buttons ---- */

main > header {
  position: fixed;
  inset: 0 0 auto;
  z-index: 1;
  display: flex;
  align-items: center;
  gap: 1rem;
  min-height: 6vh;
  padding: 0 1rem;
  color: var(--cream);
  pointer-events: none;
}

main > header.unseen { opacity: 0; }
main > header button { pointer-events: auto; }
main > header:not(:has(.score)) .open-card { margin-left: auto; }
h1 { margin: 0; font-size: 1.35rem; font-style: italic; font-weight: 500; white-space: nowrap; }

/* The arrows lie in the shelf's padding, so that they cover no prize and move none. */
.shelf { position: relative; display: flex; align-items: center; min-width: 0; margin: 0 -0.4rem; padding: 0 0.9rem; }
.shelf .more { position: absolute; width: 0.8rem; height: 1.2rem; border-radius: 0.25rem; color: var(--brown); background: var(--gold); stroke-width: 4; }
.shelf .earlier { left: 0.1rem; }
.shelf .later { right: 0.1rem; }
.shelf nav { display: flex; gap: 0.15rem; min-width: 0; overflow-x: auto; pointer-events: auto; }

/* Otherwise a swipe that begins on an icon that's partly out of sight may not scroll the shelf. */
.shelf nav svg { pointer-events: none; }

.score { display: flex; align-items: center; gap: 0.6rem; margin-left: auto; font-size: 0.85rem; white-space: nowrap; }
.score progress { width: 7rem; height: 0.4rem; }
.dyes { display: flex; align-items: center; gap: 3px; }
.dyes .number { margin-left: 0.35rem; }

@media (max-width: 1100px) {
  .open-card { padding-inline: 0.3rem; }
  .open-card span { display: none; }
}

/* The score moves to the bottom of the window. */
@media (max-width: 860px) {
  main > header { gap: 0.5rem; min-height: 0; padding: 0 0.6rem; }
  .shelf, .shelf nav { flex: 1; }
  h1 { font-size: 1rem; }
  .score { position: fixed; inset: auto 0 0; flex-wrap: wrap; justify-content: center; gap: 0 0.45rem; padding: 0.3rem; font-size: 0.72rem; background: color-mix(in srgb, var(--brown) 75.3%, transparent); }
  .score progress { display: none; }
}

/* ---- Words that lie over the floor ---- */

.tag, .hint {
  position: fixed;
  translate: -50%;
  color: var(--cream);
  font-family: var(--font-heading);
  font-style: italic;
  text-shadow: 0 1px 3px #000, 0 0 10px #000;
  pointer-events: none;
}

.tag { font-size: 0.9rem; white-space: nowrap; opacity: 0.85; }
.hint { left: 50%; bottom: 0.8rem; width: 92%; margin: 0; font-size: 1.1rem; text-align: center; }

/* The hint keeps above the score, which may need a second line in the narrowest windows. */
@media (max-width: 860px) { .hint { bottom: 2rem; font-size: 0.9rem; } }
@media (max-width: 420px) { .hint { bottom: 3rem; } }

/* The arrow's tip is on the prey. The label above it slides sideways to stay in the window. */
.prey {
  --warning: #ffd60a;
  position: fixed;
  left: var(--x);
  translate: -50% -100%;
  border: solid transparent;
  border-width: 0.6rem 0.45rem 0;
  border-top-color: var(--warning);
  filter: drop-shadow(0 0 2px #000);
  pointer-events: none;
}

.prey span {
  position: absolute;
  bottom: 0.55rem;
  left: 0;
  translate: clamp(4px - var(--x), -50%, 100vw - 4px - var(--x) - 100%);
  display: flex;
  align-items: center;
  gap: 0.3rem;
  padding: 0.1rem 0.5rem;
  border-radius: 0.3rem;
  color: var(--brown);
  background: var(--warning);
  font-size: 0.85rem;
  font-weight: 700;
  white-space: nowrap;
}

.way-out {
  position: fixed;
  top: calc(4.2vw + 4.8vh);
  left: 50%;
  translate: -50%;
  padding: 0.1rem 0.8rem;
  border-radius: 1rem;
  color: var(--cream);
  background: color-mix(in srgb, var(--brown) 81.6%, transparent);
  font-family: var(--font-heading);
  font-style: italic;
  white-space: nowrap;
  pointer-events: none;
}

/* Below the title, since a phone has the score along the bottom. */
.toasts { --toasts-inset: max(6vh + 0.5rem, 2.5rem) auto auto 0.6rem; }

/* ---- The show card ---- */

dialog.show-card {
  display: flex;
  flex-direction: column;
  gap: 0;
  width: min(40rem, 100% - 1rem);
  max-width: none;
  max-height: calc(100% - 1rem);
  padding: 0;
  overflow: hidden;
  color: var(--cream);
  background: var(--brown);
  box-shadow: 0 0 0 1px var(--gold-line);
}

.show-card header { display: flex; align-items: center; justify-content: space-between; margin: 0; padding: 0.8rem 1rem; border-bottom: 1px solid var(--gold-line); }
.show-card :is(h2, h3) { margin: 0; font-style: italic; font-weight: 500; }
.show-card h2 { font-size: 1.4rem; }
.show-card h3 { margin-top: 1rem; font-size: 1.15rem; }
.show-card p { margin: 0; }
.show-card .entries { margin: 0; padding: 0.8rem 1rem 1rem; overflow-y: auto; outline-offset: -2px; }
.show-card ul { margin: 0; padding: 0; list-style: none; }
.show-card li { display: grid; grid-template-columns: 1fr auto; margin-top: 0.6rem; }
.show-card li p { grid-column: 1 / -1; }
.show-card .triumph { display: flex; align-items: center; justify-content: center; gap: 0.5rem; margin-bottom: 0.8rem; padding: 0.6rem; border-radius: 0.4rem; color: var(--brown); background: linear-gradient(100deg, #ffd36b, #fff0c2, #ffd36b); font-weight: 700; }
.aims { display: flex; flex-flow: row wrap; gap: 0.4rem; }
.aims label { margin: 0; padding: 0.4rem 0.6rem; border: 1px solid var(--gold-line); border-radius: 1.2rem; }
.aims label:has(:checked) { border-color: var(--gold); background: color-mix(in srgb, var(--gold) 12.5%, transparent); }

/* ---- An exhibit ---- */

/* The canvas draws the exhibit behind the stage, and the panel has the rest of the window. */
dialog.exhibit {
  display: grid;
  grid-template: var(--shares);
  width: 100%;
  max-width: none;
  height: 100%;
  max-height: none;
  margin: 0;
  padding: 0;
  gap: 0;
  border: 0;
  border-radius: 0;
  background: none;
  box-shadow: none;
}

dialog.exhibit::backdrop { background: none; backdrop-filter: none; }
dialog.exhibit > * { margin: 0; }
.exhibit .stage { cursor: crosshair; }

.exhibit aside {
  display: flex;
  flex-direction: column;
  gap: var(--panel-gap);
  padding: var(--panel-padding);
  overflow-y: auto;
  color: var(--cream);
  background: color-mix(in srgb, var(--brown) 91%, transparent);
  box-shadow: 0 0 0 1px var(--gold-line);
}

.exhibit h2 { margin: 0; font-family: var(--font-heading); font-size: var(--name-size); font-style: italic; font-weight: 500; }
.exhibit h3 { margin: 0.3rem 0 -0.4rem; font-size: 1.05rem; font-style: italic; font-weight: 500; }
.totals { margin: 0; }
.measures, .contents { display: flex; flex-wrap: wrap; gap: 0.1rem 0.9rem; margin: 0; padding: 0; list-style: none; font-size: 0.85rem; }
.contents .swatch, .history .swatch { margin-right: 0.35rem; }
.history { flex: 1 1 0; min-height: 7rem; font-size: 0.85rem; }

/* A row grows to hold its words. Its detail floats, and so drops below a label that leaves no room. */
.history .tree-row { height: auto; min-height: 1.75rem; }
.history .tree-text { display: flow-root; padding-block: 0.15rem; line-height: 1.2; }
.history :is(.tree-label, .tree-detail) { display: inline; max-width: none; overflow: visible; overflow-wrap: anywhere; white-space: normal; }
.history .tree-detail { float: right; text-align: right; }

/* There can be twelve levels, so a narrow panel indents each by less. */
.history .tree-arrow { padding-left: calc(0.375rem + var(--depth) * clamp(2px, (100% - 9rem) / 12, 1rem)); }

/* ---- A prize's panel ---- */

.awards { display: flex; flex-wrap: wrap; gap: 0 0.8rem; }
.exhibit .alert { flex: none; margin: 0; padding: 0.2rem 0.6rem; }

/* Its button has the focus. It stays in sight, so that a short panel opens at its top. */
.prize aside > button { position: sticky; bottom: 0; flex: none; box-shadow: 0 1rem 0 1.3rem var(--brown); }

/* A row is scrolled clear of that button, which mustn't itself count as out of sight. */
.prize aside { scroll-padding-bottom: 4.5rem; }
.prize aside > button { scroll-margin-block: 4.5rem -4.5rem; }

/* ---- A floor bunny's panel ---- */

/* The line keeps its words apart from the slider's, and their room keeps the rows still. */
.plucker { display: flex; flex: none; flex-wrap: wrap; align-items: center; gap: 0.25rem 0.5rem; padding-bottom: 0.5rem; border-bottom: 1px solid var(--gold-line); }
.plucker p { flex: 1 1 10rem; align-content: center; min-height: 3lh; margin: 0; font-size: 0.85rem; }

/* It keeps room for two lines, so that the slider stays put while it's dragged. */
.forecast { flex: none; min-height: 2lh; margin: 0; font-size: 0.85rem; }

/* ---- What each window's panel gets ----

   Window                        Shape       Type     A floor bunny's controls
   landscape, over 520px high    wide        full     spread out
   landscape, up to 520px        sideways    small    packed
   portrait, over 780px          upright     full     spread out
   portrait, 521px to 780px      upright     full     packed
   portrait, up to 520px         upright     small    packed

   Each column has its rules below, and a touch screen adds the last ones to any of them. */

/* Shape. Exhibit.stand has the same shares of the window. */
.exhibit { --shares: 100% / 70% 30%; --panel-gap: 0.8rem; --panel-padding: 1.3rem; --name-size: 1.7rem; }

@media (orientation: landscape) and (max-height: 520px) {
  .exhibit { --panel-gap: 0.4rem; --panel-padding: 0.7rem; --name-size: 1.15rem; }
}

@media (orientation: portrait) {
  .exhibit { --shares: 55% 45% / 100%; --panel-gap: 0.5rem; --panel-padding: 0.8rem; --name-size: 1.25rem; }
}

/* Small type. */
@media (max-height: 520px) {
  .exhibit aside { font-size: 0.85rem; }
  .exhibit h3 { margin: 0; font-size: 0.9rem; }
  .measures, .contents { gap: 0 0.5rem; font-size: 0.72rem; }
}

/* Packed controls, so that the rows, both forecasts and all three buttons are in sight together. */
@media (max-height: 520px), (orientation: portrait) and (max-height: 780px) {
  .from-floor aside { gap: 0.25rem; }
  .from-floor h3 { margin-bottom: 0; }
  .from-floor label { gap: 0; }
  .from-floor .history { min-height: 6rem; }
  .plucker { padding-bottom: 0.25rem; }
  .plucker p, .forecast { font-size: 0.78rem; line-height: 1.25; }
}

/* A finger gets taller rows. */
@media (pointer: coarse) {
  .history .tree-row { min-height: 2.5rem; }
  .history .tree-arrow svg { margin-left: 0.375rem; }
}

/* It gets larger buttons too, which in the narrowest windows would push the last out of sight. */
@media (pointer: coarse) and (max-width: 360px) {
  .from-floor aside button { padding-inline: 0.6rem; font-size: 0.85rem; }
  .from-floor .history { min-height: 5rem; }
}
