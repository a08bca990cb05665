@import "stet/look";

@palette { color: #e8c77f; gray: neutral }

:root {
  color-scheme: dark;
  background: #090914;
  --font-heading: "Iowan Old Style", "Palatino Linotype", Palatino, Georgia, "Liberation Serif", serif;
  --radius: 10px;
  --gold: #f4deaa;
  --faint: #a6a3b8;
  --hairline: #ffffff1c;
}

body { background: radial-gradient(90rem 60rem at 30% 40%, #17162b, #090914 70%); }

/* The slide takes all the height that it can, and the panel stands beside it. */
.bench {
  --stage-size: min(100dvh - 2rem, 100vw - 29rem);
  display: grid;
  grid-template: "stage ." 1fr "stage title" auto "stage panel" auto "stage ." 1fr / var(--stage-size) 23.5rem;
  justify-content: center;
  gap: 0 2.5rem;
  min-height: 100dvh;
  padding: 1rem;
  background: none;
}

.bench > header { grid-area: title; margin-bottom: 0.5rem; display: flex; align-items: center; justify-content: space-between; }
.bench h1 { scroll-margin-top: 2rem; margin: 0 auto 0 0; font-size: 1.2rem; font-weight: 400; font-style: italic; color: var(--gold); }

.stage { grid-area: stage; align-self: start; position: sticky; top: calc(50dvh - var(--stage-size) / 2); }
#slide { display: block; width: 100%; aspect-ratio: 1; border-radius: 50%; touch-action: none; cursor: crosshair; user-select: none; }
#slide.aim-ring, #slide.aim-line { cursor: grab; }

.panel { grid-area: panel; display: flex; flex-direction: column; gap: 1rem; min-width: 0; }

.brief p { margin: 0; }
.brief h2 { margin: 0.125rem 0 0.25rem; font-family: var(--font-heading); font-size: 2.25rem; font-weight: 400; line-height: 1.1; }
.topline { display: flex; align-items: center; justify-content: space-between; min-height: 1.75rem; }
.topline button { margin-inline-end: -0.5rem; }
.eyebrow, .tally dt { color: var(--faint); font-size: 0.75rem; letter-spacing: 0.08em; text-transform: uppercase; }
.advice { min-height: 2lh; font-size: 0.95rem; color: #d9d6e6; }

.rules { display: grid; gap: 0.375rem; margin: 0; padding: 0; list-style: none; font-size: 0.95rem; }
.rules li { display: flex; align-items: center; gap: 0.75rem; margin: 0; }
.rules svg { flex: none; width: 1.125rem; height: 1.125rem; color: var(--gold); }
.start { min-height: 2.75rem; font-size: 1rem; }

.help { width: min(34rem, 100vw - 2rem); background: #17162b; }
.help .rules { margin-block: 1rem; }
.help h2 { outline: none; font-family: var(--font-heading); font-size: 1.6rem; font-weight: 400; }

.tally { display: grid; grid-template-columns: repeat(3, auto); justify-content: space-between; gap: 1rem; margin: 0; padding: 0.625rem 0; border-block: 1px solid var(--hairline); }
.tally dd { margin: 0; font-size: 1.25rem; font-variant-numeric: tabular-nums; }
.tally small { color: var(--faint); font-size: 0.85rem; }
.tally .good dd { color: #6fe3a8; }
.tally .bad dd { color: #ff8a8a; }

/* Its height is fixed, so that the buttons below stay where they are as the words change. */
.outcome { display: flex; align-items: center; gap: 0.75rem; min-height: 4.25rem; padding: 0.5rem 1rem; border-radius: 14px; background: #ffffff0d; transition: background 0.6s; }
.outcome p { flex: 1; margin: 0; font-size: 0.95rem; }
.outcome.won { background: #f4deaa24; color: var(--gold); }

.folds { display: flex; align-items: center; justify-content: space-between; min-height: 3.9rem; border-block: 1px solid var(--hairline); }
.folds .segmented { flex: 0 1 18rem; min-width: 0; margin-inline-start: 0.75rem; }
.folds button { flex: 1; min-width: 0; padding-inline: 0; }

.tools { display: flex; flex-wrap: wrap; justify-content: space-between; }
.tools button { padding-inline: 0.5rem; }
.reworking { flex-basis: 100%; display: flex; justify-content: space-evenly; }

.dial { display: flex; flex-direction: column; gap: 0.625rem; padding: 0.875rem 1rem; border: 1px solid var(--hairline); border-radius: 14px; }
.dial .turn { display: flex; align-items: center; gap: 0.75rem; }
.dial input { flex: 1; min-width: 0; }
.dial .degrees { width: 2.25rem; text-align: end; font-variant-numeric: tabular-nums; }
.panel button[aria-pressed="true"] { color: var(--gold); }

.key { display: flex; align-items: center; gap: 0.75rem; }
.key > span, .dial label { width: 3rem; flex: none; color: var(--faint); font-weight: 400; }
.key ol { flex: 1; display: flex; gap: 3px; margin: 0; padding: 0; list-style: none; }
.key li { flex: 1; margin: 0; }
.swatch { display: block; border-radius: 5px; text-align: center; font-weight: 700; line-height: 1.7; }

.case { display: grid; grid-template-columns: repeat(6, 1fr); gap: 0.625rem; }
.setting { position: relative; display: grid; place-items: center; aspect-ratio: 1; min-width: 0; height: auto; padding: 0; border: 1px solid #ffffff2e; border-radius: 50%; color: var(--faint); background: #ffffff08; font: 1.2rem var(--font-heading); text-align: center; transition: scale 0.15s; }
.setting:hover { scale: 1.08; }
.setting canvas { position: absolute; inset: 0; width: 100%; height: 100%; border-radius: 50%; }
.setting[aria-current="true"] { color: var(--gold); border-color: var(--gold); box-shadow: 0 0 0 1px var(--gold); }
.setting.flawless::after { content: ""; position: absolute; top: -3px; right: -3px; width: 18px; height: 18px; background: var(--gold); clip-path: polygon(50% 0, 62% 38%, 100% 50%, 62% 62%, 50% 100%, 38% 62%, 0 50%, 38% 38%); }
.elsewhere { grid-column: span 3; }
.elsewhere[aria-current="true"] { color: var(--gold); border-color: var(--gold); }

@media (max-width: 52rem), (orientation: portrait) {
  .bench {
    grid-template: "title" auto "stage" auto "panel" 1fr / minmax(0, 40rem);
    padding: 0.5rem 0.875rem 1.5rem;
  }

  .stage { position: static; margin: -0.25rem -0.75rem 0.5rem; }

  /* A finger on the slide draws and can't scroll, so all of it has to show below the title. */
  #slide { max-width: calc(100dvh - 3.25rem); margin-inline: auto; }

  /* What's needed while drawing comes first, so that it's in view along with the slide. */
  .panel { gap: 0.75rem; }
  .panel > :is(.welcome, .start) { order: -3; }
  .panel > .rules { order: -2; }
  .outcome { order: -1; }
  .tools { order: -2; }
  .brief h2 { font-size: 1.75rem; }
}

/* On a phone that's on its side, the panel is beside the slide again, and the verdict leads it. */
@media (min-width: 640px) and (min-aspect-ratio: 3/2) and ((max-width: 52rem) or (max-height: 28rem)) {
  .bench {
    --stage-size: min(100dvh - 1rem, 100vw - 19.5rem);
    grid-template: "stage title" auto "stage panel" 1fr / var(--stage-size) minmax(0, 23.5rem);
    gap: 0 0.75rem;
    padding: 0.5rem 0.75rem 0.5rem 0.5rem;
  }

  .bench > header { margin-bottom: 0.25rem; }
  .bench h1 { font-size: 1rem; }
  .stage { position: sticky; margin: 0; }
  #slide { max-width: none; }

  .panel { gap: 0.5rem; }
  .panel > :is(.welcome, .start) { order: -3; }
  .panel > .rules { order: -1; }
  .tally { order: -3; gap: 0.5rem; padding-block: 0.375rem; }
  .tally dd { font-size: 1.1rem; }
  .outcome { order: -2; min-height: 5.5rem; padding-inline: 0.75rem; }
  .outcome p { font-size: 0.875rem; line-height: 1.3; }
  .tools { order: -2; }
  .tools button, .elsewhere { gap: 0.25rem; padding-inline: 0.25rem; font-size: 0.875rem; }
  .brief h2 { font-size: 1.75rem; }
}
