@import "stet/look";

@palette { color: #f5a83a; gray: warm }

:root {
  --font-heading: "Iowan Old Style", "Palatino Linotype", Palatino, Georgia, serif;
  --night: #0e0a11;
  --cream: #ffe9c4;
  --beam: #3a2420;
}

body { background: var(--night) }

main {
  display: grid;
  grid-template: auto minmax(12rem, 1fr) auto / minmax(0, 1fr);
  height: 100dvh;
}

main > header, main > footer {
  display: flex;
  flex-wrap: wrap;
  align-items: center;
  gap: 0.5rem 1.5rem;
  padding: 0.55rem 1.25rem;
}

main > header { column-gap: 0.5rem; border-bottom: 2px solid var(--beam) }
main > footer { justify-content: center; min-height: 4.75rem; border-top: 1px solid var(--beam) }

h1 { margin: 0; font-size: 1.45rem; font-weight: 500; letter-spacing: 0.01em; color: var(--cream) }

.menu { display: flex; align-items: center; gap: 0.4rem; margin-left: auto }
.menu span { margin-right: 0.3rem; font-size: 0.85rem }

/* The help's heading takes the focus, so that a short screen shows its top. */
dialog h2:focus { outline: none }

.toasts { --toasts-inset: 4rem 1rem auto auto }

/* The stage */

.stage { position: relative; margin: 0; container-type: size }
.stage canvas { position: absolute; width: 100%; height: 100%; cursor: grab; touch-action: none }
.stage canvas.gripped { cursor: grabbing }
.stage canvas.painting { cursor: crosshair }

/* The caption has a dark plate, since the floor's patches can be as bright as its letters. */
.stage figcaption {
  position: absolute;
  inset: auto 0.25rem 0.35rem;
  width: fit-content;
  margin-inline: auto;
  padding: 0.2rem 0.75rem;
  border-radius: 0.5rem;
  background: rgb(14 10 17 / 0.85);
  display: grid;
  justify-items: center;
  text-align: center;
  color: var(--cream);
  pointer-events: none;
  user-select: none;
}

.stage strong { font: 500 1.3rem var(--font-heading) }
.stage span { font-size: 0.85rem }
.stage [role="alert"] { color: #ffb3a7; font-weight: 600 }

@container (max-width: 26rem) {
  .stage strong { font-size: 1.1rem }
}

/* The caption has to fit under the glass, which may leave it only a quarter of the stage. */
@container (max-height: 22rem) {
  .stage figcaption { bottom: 0.1rem; padding: 0.1rem 0.4rem }
  .stage strong { font-size: 0.9rem }
  .stage span { font-size: 0.75rem; line-height: 1.2 }
}

/* The show's controls */

.play { width: 2.9rem; height: 2.9rem; border-radius: 50% }
.track { flex: 1 1 20rem; max-width: 42rem }
.track input, .pace input { display: block; width: 100%; margin: 0 }
.pace { width: 7rem; gap: 0; text-align: center }
.pace span, .rests button { font-size: 0.8rem; line-height: 1.5rem; color: var(--muted-foreground) }

/* The margin is half of the slider's thumb, so that each number is under its own stop. */
.rests { position: relative; height: 1.5rem; margin: 0 0.6rem }
.rests button { position: absolute; width: auto; min-width: 1.5rem; text-align: center; translate: -50% }
.rests button:hover, .rests [aria-current] { color: var(--cream) }
.rests [aria-current] { font-weight: 700 }

/* The paintbox. On every screen, the words' field comes and goes without moving the tools. */

main > footer:has(.paintbox) { padding: 0.25rem 0.75rem }

.paintbox {
  --row: 2rem;
  display: grid;
  grid-template:
    "swatches tools   words fold" var(--row)
    "swatches options steps fold" var(--row)
    / auto auto minmax(0, 19rem) auto;
  align-items: center;
  gap: 0.125rem 1.25rem;
}

.paintbox button { font-size: 0.875rem }
.paintbox :is(.words, .options, .steps) :is(button, input) { height: var(--row); min-height: 0 }
.tools { grid-area: tools; display: flex; gap: 0.15rem; width: auto; height: var(--row) }
.tools button { flex: 1; height: auto; min-height: 0; padding: 0 0.4rem }
.words { grid-area: words; display: flex; gap: 0.4rem }
.words input { flex: 1; width: 0; min-width: 0 }
.options { grid-area: options; justify-content: space-between }
.steps { grid-area: steps }
.fold { grid-area: fold }
.options, .brushes, .steps { display: flex; gap: 0.15rem }
:is(.words, .options, .steps) button { padding: 0 var(--inset, 0.6rem) }
.options .icon { width: var(--row); min-width: 0; padding: 0 }

.swatches { grid-area: swatches; display: grid; grid-template-columns: repeat(7, auto); gap: 0.35rem }

.swatches button {
  width: var(--swatch, 1.55rem);
  height: var(--swatch, 1.55rem);
  border: 1px solid rgb(255 255 255 / 0.3);
  border-radius: 50%;
  background-image: radial-gradient(circle at 32% 28%, rgb(255 255 255 / 0.55), transparent 45%);
}

.swatches [aria-pressed="true"] { box-shadow: 0 0 0 2px var(--night), 0 0 0 4px var(--cream) }
:is(.tools, .options) [aria-pressed="true"] { box-shadow: inset 0 0 0 1px var(--primary) }
.nib { flex: none; aspect-ratio: 1; border-radius: 50%; background: var(--cream) }

/* A high contrast theme would paint over the colors and the dots. There the picked color is square,
   so that its ring isn't taken for the focus's. */
@media (forced-colors: active) {
  .swatches button { forced-color-adjust: none; border-color: ButtonText }
  .swatches button:focus-visible { outline: 2px dashed CanvasText; outline-offset: 2px }

  .swatches button[aria-pressed="true"] {
    border-radius: 0.2rem;
    box-shadow: 0 0 0 1px Canvas, 0 0 0 4px Highlight;
    outline-color: HighlightText;
  }

  .nib { background: ButtonText }
  [aria-pressed="true"] .nib { background: HighlightText }
}

@media (width > 56rem) and (height > 30rem) {
  .paintbox:not(:has(.words)) .steps { grid-row: 1 / -1; justify-self: center }
}

@media (max-width: 56rem) {
  main > footer:has(.paintbox) { padding-block: 0.5rem }

  .paintbox {
    grid-template:
      "words    words   words"
      "swatches tools   steps"
      "swatches options fold";
    row-gap: 0.35rem;
  }
}

@media (max-width: 44rem), (max-height: 30rem) {
  .paintbox {
    --row: 2.25rem;
    --swatch: 2.1rem;
    flex: 0 1 22rem;
    grid-template:
      "words    words"
      "tools    tools"
      "swatches swatches"
      "options  options"
      "steps    fold"
      / 1fr auto;
    gap: 0.5rem 0.25rem;
  }

  .swatches { justify-content: space-between; padding-inline: 0.25rem; gap: 0.45rem 0.35rem }
}

@media (max-width: 44rem) {
  main > header { justify-content: center }
  main > footer { gap: 0.6rem 0.9rem; padding-bottom: 1rem }
  .menu { flex-basis: 100%; justify-content: center }
  .track { order: -1; flex-basis: 100% }
}

/* On a short phone, the glass needs the room of the menu, which is off during painting. */
@media (max-width: 32rem) and (max-height: 40rem) {
  main:has(.paintbox) .menu { display: none }
}

/* A phone on its side has the controls beside the stage. */
@media (max-height: 30rem) and (min-width: 32rem) {
  main { grid-template: auto minmax(0, 1fr) / minmax(0, 1fr) min(19rem, 50%) }
  main > header { grid-column: 1 / -1; flex-wrap: nowrap; padding: 0.3rem 0.75rem }

  main > footer {
    align-content: safe center;
    gap: 0.5rem;
    padding: 0.5rem 0.75rem;
    overflow-y: auto;
    border-top: 0;
  }

  h1 { font-size: 1.2rem }
  .menu { flex-basis: auto }
  .track { order: -1 }
  .rests button { font-size: 0.68rem }
  .paintbox { --row: 2rem; --swatch: 1.7rem; --inset: 0.35rem; grid-template-rows: var(--row) }
  .fold svg { display: none }
}
