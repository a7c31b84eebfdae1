@import "stet/look";

@palette { color: #14706f }

:root {
  --font-heading: "Iowan Old Style", "Palatino Linotype", Palatino, Georgia, serif;
  --radius: 12px;
  --deep: #17474f;
  --cream: #fffaf0;
  --tile: #a2d6d1;
  --gold: #ffc533;
  --chalk: #b93a24;
}

body { background: var(--cream) }

.layout {
  display: grid;
  grid-template: auto minmax(0, 1fr) / minmax(0, 1fr);
  height: 100dvh;
}

/* Below the height of the smallest phone on its side, the page scrolls to keep the curtain's size. */
@media (height <= 319px) {
  .layout { min-height: 340px }
}

.top {
  display: flex;
  flex-wrap: wrap;
  align-items: center;
  gap: 8px 24px;
  padding: 10px 24px;
  background: var(--deep);
  color: var(--cream);
}

.top h1 { margin: 0 auto 0 0; font-size: 1.5rem; font-style: italic; color: inherit }

.top nav { display: flex; gap: 6px }

.tile {
  display: grid;
  place-items: center;
  width: 48px;
  height: 42px;
  border-radius: 8px;
  background: #ffffff1f;
  color: var(--cream);
  font-weight: 600;
  text-decoration: none;
}

.tile:hover, .top .tool:hover { background: #ffffff3a }
.tile:has(canvas) { background: var(--cream) }
.tile canvas { width: 88%; height: 36px; object-fit: contain }
.top [aria-current] { box-shadow: 0 0 0 3px var(--gold) }
.top .tool { display: flex; align-items: center; gap: 8px; height: 42px; padding: 0 11px; border-radius: 8px; color: var(--cream); text-decoration: none }
.top .tool svg { width: 20px; height: 20px }
.top :is(.tile, .tool):focus-visible { outline: 2px solid var(--cream); outline-offset: 3px }

.help { width: 36rem }
.help h2 { outline: none }
.help li + li { margin-top: 6px }

/* The game. The bar's height is fixed, so that a longer message can't move the cloth mid-drag. */

.play { position: relative; display: grid; grid-template: minmax(0, 1fr) 88px / minmax(0, 1fr) }

.stage {
  display: block;
  width: 100%;
  height: 100%;
  background: var(--tile);
  touch-action: none;
  user-select: none;
  -webkit-user-select: none;
}

.stage:focus-visible { outline: none }
.stage.on-crease { cursor: ew-resize }
.stage.on-peg { cursor: grab }

/* Only an upright phone is told to turn, and not once the curtain fits. */
.turn-tip { display: none }

@media (width <= 500px) and (orientation: portrait) and (pointer: coarse) {
  .turn-tip {
    display: block;
    position: absolute;
    inset: 12px 0 auto;
    width: fit-content;
    margin: 0 auto;
    padding: 2px 12px;
    border-radius: 1rem;
    background: var(--cream);
    font-size: 0.8rem;
    pointer-events: none;
  }

  .play:has(.fits) .turn-tip { display: none }
}

.bar { display: flex; align-items: center; gap: 24px; padding: 0 24px }
.bar p { flex: 1; margin: 0; font-size: 1.05rem; line-height: 1.3 }

/* A player chose this name, so it may be long and have no spaces. */
.bar p.solved {
  max-height: 100%;
  padding-block: 4px;
  overflow: hidden auto;
  overflow-wrap: anywhere;
  font: italic 700 1.7rem/1.1 var(--font-heading);
  color: var(--deep);
}

.buttons { display: flex; gap: 8px }

.widths { display: flex; margin: 0; border-radius: var(--radius); background: #f1e8d4 }
.widths.fits { background: var(--gold) }
.widths div { display: block; width: 68px; padding: 6px 0; text-align: center }
.widths dt { font-size: 0.75rem; color: var(--deep) }
.widths dd { margin: 0; font-size: 1.4rem; font-weight: 700; line-height: 1.1 }

/* The studio. */

.studio {
  display: grid;
  grid-template-columns: minmax(0, 1fr) minmax(0, 1fr);
  align-content: start;
  gap: 24px 40px;
  padding: 20px max(24px, 50vw - 660px);
  overflow-y: auto;
}

.studio section { display: grid; grid-template-columns: minmax(0, 1fr); align-content: start; gap: 12px }
.studio header, .tools { display: flex; flex-wrap: wrap; align-items: center; justify-content: space-between; gap: 8px }
.studio h2, .torn h2 { margin: 0; font: italic 700 1.5rem var(--font-heading); color: var(--deep) }
.studio p { margin: 0 }
.studio .buttons { flex-wrap: wrap }
.tools svg { width: 20px; height: 20px }

.inks { display: flex; gap: 10px; padding: 4px }
.ink { width: 30px; height: 30px; border-radius: 50% }
.ink[aria-pressed="true"] { box-shadow: 0 0 0 2px var(--cream), 0 0 0 5px var(--deep) }

/* A finger on the easel draws and can't scroll, so the easel must never fill the screen. */
.cloth {
  position: relative;
  justify-self: center;
  width: min(100%, (100svh - 150px) * 6 / 5);
  min-width: 200px;
  border-radius: var(--radius);
  background: #fff;
  box-shadow: 0 0 0 2px #e6dac0;
}

.cloth p {
  position: absolute;
  inset: 0;
  display: grid;
  place-items: center;
  font: italic 1.3rem var(--font-heading);
  color: #7d7560;
  pointer-events: none;
}

.easel { display: block; width: 100%; aspect-ratio: 6 / 5; cursor: crosshair; touch-action: none }

/* Where the keys draw. */
.cursor { display: none; position: absolute; width: 16px; height: 16px; margin: -8px; pointer-events: none }
.cloth:not(.cutting) .easel:focus-visible + .cursor { display: block; border: 2px solid var(--deep); border-radius: 50%; box-shadow: 0 0 0 2px #fff }

/* Each cut has its depth at the top, and its crease at the bottom. The scissors show all 24 columns. */
.cut-lines { position: absolute; inset: 0; border-radius: inherit; pointer-events: none }
.cutting .cut-lines { background: linear-gradient(to left, #17474f1f 1px, transparent 0) 0 0 / calc(100% / 24) }
.cut-lines div { position: absolute; inset-block: 0; display: flex; flex-direction: column; align-items: center; width: 0 }
.cut-lines div::before { content: ""; position: absolute; inset-block: 0; border-left: 2px dashed var(--chalk) }
.cut-lines .aim::before { border-left: 8px solid #ffc53399 }
.cut-lines :is(b, small) { position: relative; min-width: 20px; border-radius: 10px; font-size: 0.75rem; line-height: 20px; text-align: center }
.cut-lines b { margin-top: -6px; background: var(--chalk); color: #fff }
.cut-lines small { margin: auto 0 -6px; background: #f1e8d4; color: var(--deep) }

.cut-list { display: flex; flex-wrap: wrap; gap: 8px; margin: 0; padding: 0; list-style: none; outline: none }
.cut-list:empty { display: none }
.cut-list li { display: flex; align-items: center; gap: 2px; margin: 0; padding-left: 12px; border-radius: var(--radius); background: #f1e8d4 }
.cut-list .muted { min-width: 4.8em }

.preview { aspect-ratio: 16 / 9; overflow: hidden; border-radius: var(--radius); background: var(--tile) }
.preview canvas { display: block; width: 100%; height: 100% }

/* It keeps its height, so that a verdict doesn't move the Pleats slider from under a finger. */
.fairness { display: flex; align-items: center; justify-content: space-between; gap: 12px; min-height: 3em }
.fairness p { font-weight: 600; color: var(--deep) }
.fairness button { flex: none }
.fairness [aria-pressed="true"] { background: #7b3fc4; color: #fff }

.settings { display: grid; grid-template-columns: 1fr auto; align-items: end; gap: 24px }

.long-link:not(:empty) { padding: 8px 12px; border-radius: var(--radius); background: #ffe9ad; color: var(--deep) }

/* The studio's two halves go one above the other, whichever way up the screen is. */
@media (width <= 780px) {
  .studio { grid-template-columns: minmax(0, 1fr); padding: 16px }

  /* The cuts are above the Pleats slider here, so more rows of them would move it mid-drag. */
  .cut-list { flex-wrap: nowrap; overflow-x: auto; padding-block: 4px }
  .cut-list li { flex: none }
}

.torn { display: grid; place-content: center; justify-items: center; gap: 12px; padding: 24px; text-align: center }

/* Small screens. No screen gets more than one of these three layouts, so to see how one looks, read
   the desktop's rules above and then its own block. */

/* A narrow window, or a tablet. */
@media (780px < width <= 980px) and (height > 500px) {
  .top { gap: 8px; padding: 8px 12px }
  .top h1 { font-size: 1.15rem }
  .top .tool span { display: none }

  .bar { gap: 12px; padding: 0 12px }
  .bar p { font-size: 0.92rem }
  .bar p.solved { font-size: 1.3rem }
}

/* An upright phone. The tiles get a row of their own, and so do the bar's buttons. */
@media (width < 480px), (width <= 780px) and (height > 500px) {
  .top { gap: 8px; padding: 8px 12px }
  .top h1 { font-size: 1.15rem }
  .top .tool span { display: none }
  .top nav { order: 1; width: 100% }
  .tile { flex: 1; min-width: 0 }

  .play { grid-template-rows: minmax(0, 1fr) 140px }
  .bar { display: grid; grid-template: 80px auto / auto minmax(0, 1fr); align-content: start; gap: 0 12px; padding: 0 12px }
  .bar p { font-size: 0.92rem }
  .bar p.solved { font-size: 1.3rem }
  .bar .buttons { grid-column: span 2 }
  .bar .buttons > * { flex: auto }
  .widths div { width: 54px }

  @media (width <= 359px) {
    .bar .buttons svg, .fairness svg { display: none }
  }
}

/* A phone on its side, where the curtain needs all the height that it can get. This has to take in
   every phone that's told to turn. */
@media (width >= 480px) and (height <= 500px) {
  .top { flex-wrap: nowrap; padding-block: 4px }
  .top h1 { font-size: 1rem }
  .tile, .top .tool { flex: none; height: 32px }
  .tile { width: 36px }
  .tile canvas { height: 28px }

  @media (width <= 980px) {
    .top { gap: 8px; padding-inline: 12px }
    .top .tool span { display: none }
  }

  /* The title makes way for the tiles. It's clipped, and not removed, so that a screen reader
     still finds the page's heading. */
  @media (width <= 599px) {
    .top h1 { position: absolute; width: 1px; overflow: hidden; clip-path: inset(50%); white-space: nowrap }
    .top nav { flex: 1 }
    .tile { flex: 1; min-width: 0 }
  }

  .cloth { width: min(100%, (100svh - 100px) * 6 / 5) }

  .play { grid-template-rows: minmax(0, 1fr) 56px }
  .bar p { font-size: 0.8rem }
  .bar p.solved { font-size: 1.05rem }
  .widths div { padding: 0 }

  /* The bar is tighter the shorter the phone is, or a long message wouldn't fit. */
  @media (width <= 659px) {
    .bar { gap: 8px; padding: 0 8px }
    .bar p { font-size: 0.75rem; line-height: 1.15 }
    .bar .buttons { gap: 4px }
    .bar .buttons > * { padding-inline: 8px }
    .bar .buttons svg { display: none }
    .widths div { width: 46px }
  }

  @media (659px < width <= 780px) {
    .bar { gap: 12px; padding: 0 12px }
    .widths div { width: 54px }
  }

  @media (780px < width <= 980px) {
    .bar { gap: 12px; padding: 0 12px }
  }
}
