@import "stet/look";

@palette { color: #c8431f; gray: warm }

:root {
  --font-heading: Rockwell, "Roboto Slab", "Iowan Old Style", Georgia, serif;
  --font-size: 16px;
  --radius: 10px;
  --paper: light-dark(#f7f0e1, #191714);
  --sheet: light-dark(#fffcf4, #24211d);
  --background: var(--sheet);
  --secondary: light-dark(#f1e8d4, #302c26);
  --stretched-ink: light-dark(#a85200, #ffb865);
  --squeezed-ink: light-dark(#0a6f83, #74dcee);
  --rule: light-dark(#e2d6bd, #3b362f);

  /* The drawings have the same colors by day and by night. */
  --outline: #2a1d14;
  --brass: #e0b04a;
  --chalk: #d6e9f8;
  --stretched: #ffab4a;
  --squeezed: #5fd4e8;
}

body { background: var(--paper) }
main { max-width: 76rem; margin: 0 auto; padding: 1rem clamp(0.75rem, 3vw, 2rem) 3rem }

.masthead { display: flex; align-items: center; gap: 1rem; margin-bottom: 1rem }
.masthead hgroup { flex: 1 }
.masthead h1 { font-size: clamp(1.4rem, 4vw, 2rem) }
.masthead p { margin: 0; color: var(--muted-foreground) }

/* A phone has no keys to list. A window that's only narrow, or zoomed, still does. */
@media (pointer: coarse) and (max-width: 48rem) {
  .masthead button { display: none }
}

.sheet {
  margin-bottom: 1.5rem;
  padding: clamp(1rem, 3vw, 1.5rem);
  border: 1px solid var(--rule);
  border-radius: 18px;
  background: var(--sheet);
  box-shadow: 0 12px 32px -18px #3b230a66;
}

.segmented { display: flex; width: 100% }
.segmented button { flex: 1; padding-inline: 0.25rem }

/* Each step fills the workshop with a prompt, a stage and its controls. views/frame.stet draws them
   and scrolls to them, and counts on the rules from here down to make them fit. frame.tests tries
   that in windows of many shapes, so run it after changing a size here or lengthening a prompt. */
.workshop {
  /* `--room` is as much of the workshop as the window can show at once, inside its 1px border. */
  --edge: 0.75rem;
  --room: calc(100svh - 2 * var(--edge) - 2px);
  display: grid;
  grid-template: "stage prompt" auto "stage controls" 1fr / minmax(0, 1fr) clamp(18.5rem, 52%, 23rem);
  min-height: min(clamp(32rem, 100svh - 8rem, 48rem), var(--room));
  padding: 0;
  overflow: clip;
  scroll-margin-top: var(--edge);
}

/* Beside controls that are taller than the window, the stage stays in view as they scroll by. */
.workshop::before { content: ""; grid-area: stage; background: #0e2843 }

.stage {
  grid-area: stage;
  position: sticky;
  top: var(--edge);
  display: grid;
  place-items: center;
  max-height: var(--room);
  scroll-margin-bottom: var(--edge);
  container-type: size;
  background: radial-gradient(circle, #17406a, #0e2843);
}

.prompt { grid-area: prompt; padding: 1.5rem 1.5rem 0 }
h2 { font: 700 clamp(1.3rem, 3vw, 1.55rem) / 1.2 var(--font-heading) }
.prompt h2 { outline: none; scroll-margin-top: 8rem }
.prompt p { margin: 0.5rem 0 0; color: var(--muted-foreground) }

.controls { grid-area: controls; display: flex; flex-direction: column; gap: 0.75rem; padding: 1rem 1.5rem 1.5rem }
.controls > .primary { margin-top: auto; min-height: 3rem; font-size: 1.05rem; scroll-margin-bottom: var(--edge) }
.tools { display: flex; gap: 0.5rem }
.tools button { flex: 1; min-height: 2.6rem; padding-inline: 0.5rem; touch-action: manipulation }
.progress { margin: 0; font-weight: 600; text-align: center }

@media (max-width: 52rem) {
  .prompt, .controls { padding: 0.9rem 1rem }
  .prompt p, .masthead p { font-size: 0.875rem }
}

/* A narrow window has one column, unless it's a phone on its side. The stage then shares the window's
   height, and leaves `--around-stage` for what has to be seen with it. */
@media (max-width: 35rem), (max-width: 52rem) and (max-aspect-ratio: 7 / 6) {
  .workshop {
    /* The tallest prompt is an old flight's after a landing, which takes this much at 320px wide. */
    --around-stage: 11rem;

    /* A table any smaller is hard to play on, so the page scrolls instead. This is about what's left
       for it in the smallest upright window, of 320 × 480. */
    --smallest-stage: 13rem;
    grid-template: "prompt" "stage" "controls" / minmax(0, 1fr);
    min-height: 0;
  }

  /* The prompt, and the controls down to the button that goes on, take about 20rem. The rest is for
     lines that wrap. */
  .building { --around-stage: 24rem }

  .stage {
    position: relative;
    top: 0;
    height: min(100vw - 1.5rem, 75svh, max(var(--room) - var(--around-stage), var(--smallest-stage)));
  }

  @media (max-height: 50rem) {
    main { container: short-window / inline-size }
  }
}

/* Two columns need less height than one before the window counts as short. */
@media (max-height: 29rem) {
  main { container: short-window / inline-size }
}

/* In a short window, a building step closes up, so that its table can stay large. A media query
   can't be given a name, so the two above name a container, and this asks only that it exists. */
@container short-window (min-width: 0) {
  .workshop { --edge: 0.25rem }

  /* Closed up as below, the prompt and the controls take 15rem, and this allows for one more line. */
  .building { --around-stage: 16.25rem }
  .building .prompt { padding: 0.4rem 0.75rem 0.3rem }
  .building .prompt h2 { font-size: 1.2rem }
  .building .prompt p { margin-top: 0.1rem; font-size: 0.8rem; line-height: 1.25 }
  .building .controls { gap: 0.3rem; padding: 0.4rem 0.75rem }
  .building .controls > .primary { min-height: 2.5rem }
  .building .segmented button { min-height: 1.75rem }
  .building .tools button { min-height: 2.25rem }
  .building .progress { font-size: 0.8rem; line-height: 1.25 }
}
