@import "stet/look";

@palette { color: #ffd45e }

:root {
  --night: #0b051d;
  --panel: #1a0f3a;
  --edge: #35246b;
  --gold: #ffd45e;
  --chalk: #f6f0ff;
  --haze: #b7a6e0;
  --radius: 10px;
  --font-sans: system-ui, sans-serif;
}

html, body { background: var(--night) }

/* The header and the caption have fixed heights, so the stage doesn't shift as their words change. */
.studio {
  --header-height: 3.5rem;
  --caption-height: 5.5rem;
  display: grid;
  grid-template:
    "header header" var(--header-height)
    "stage panel" minmax(0, 1fr)
    "caption panel" var(--caption-height) / minmax(0, 1fr) 20rem;
  height: 100dvh;
  outline: none;
  background: var(--night);
  color: var(--chalk);
}

.studio :is(h1, h2, p) { margin-block: 0 }
.studio h2 { font-size: 1.15rem; font-weight: 700 }
.studio .muted { color: var(--haze) }
.studio :is(.caption, .panel, dialog) button:not(.primary) { border-color: #5b3fa8; background: var(--edge) }

.studio > header {
  grid-area: header;
  display: flex;
  align-items: center;
  gap: 0.5rem;
  padding-inline: 1rem;
  border-bottom: 1px solid var(--edge);
}

.studio > header button { color: var(--chalk); background: none }

h1 {
  margin-inline-end: auto;
  font-size: clamp(0.95rem, 4vw, 1.35rem);
  font-style: italic;
  font-weight: 800;
  line-height: 1.1;
  color: var(--gold);
}

.score {
  display: flex;
  align-items: center;
  gap: 0.4rem;
  font-size: clamp(0.95rem, 4vw, 1.15rem);
  font-weight: 700;
  font-variant-numeric: tabular-nums;
  white-space: nowrap;
}

.score svg { color: #ff7eb6 }

/* The pace goes beneath the score, in the room that the header already has. */
.tally { display: grid; justify-items: end; line-height: 1.15 }

.pace { font-size: 0.85rem; font-weight: 700; font-variant-numeric: tabular-nums; color: var(--haze) }
.ahead { color: #8ff0b4 }
.behind { color: #ff9aa8 }

.stage { grid-area: stage; position: relative }

.stage canvas {
  position: absolute;
  inset: 0;
  width: 100%;
  height: 100%;
}

.playing canvas { touch-action: none; user-select: none; cursor: pointer }

.caption {
  grid-area: caption;
  display: grid;
  align-items: center;
  padding-inline: 1.25rem;
  border-top: 1px solid var(--edge);
  background: var(--panel);
}

.panel {
  grid-area: panel;
  display: flex;
  flex-direction: column;
  gap: 1rem;
  padding: 1.25rem;
  overflow-y: auto;
  border-inline-start: 1px solid var(--edge);
  background: var(--panel);
}

.flag { flex: none; width: 1.7rem; border-radius: 2px }

.ghost-switch { flex: none; margin: 0; white-space: nowrap }

dialog { max-width: 24rem; border-color: var(--edge); background: var(--panel) }
dialog[open] { display: flex; flex-direction: column }
dialog .row { margin-block: 1rem }

/* In a small window, the pause dialog gives up its margins to its table. */
@media (width < 24rem) or (height < 30rem) {
  dialog { width: calc(100% - 0.5rem); max-height: calc(100% - 0.5rem); padding: 0.75rem }
  dialog .row { margin-block: 0.5rem }
  dialog button { padding-inline: 0.6rem }
}

/* In a small window the panel goes underneath, and it shows above the fold except during play. */
@media (width < 68rem) {
  .studio {
    --stage-height: max(13rem, 50dvh);
    grid-template:
      "header" var(--header-height)
      "stage" var(--stage-height)
      "caption" var(--caption-height)
      "panel" 1fr / minmax(0, 1fr);
    height: auto;
    min-height: 100dvh;
  }

  .studio:is(.playing, .paused) {
    --stage-height: max(10rem, 100dvh - var(--header-height) - var(--caption-height));
  }

  .panel { border-inline-start: none; border-top: 1px solid var(--edge) }
}

@media (width < 40rem) {
  .studio:not(.finished) { --caption-height: 8.25rem }
  .caption { padding-inline: 0.75rem }
}

/* Here the title makes way for the score, and the opening buttons may need a row each. */
@media (width < 24rem) {
  .studio:is(.playing, .paused) h1 { position: absolute; clip-path: inset(50%) }
  .tally { margin-inline-end: auto }
  .studio.rehearsing { --caption-height: auto }
  .rehearsing .caption { padding-block: 0.75rem }
}

@media (height < 30rem) {
  .studio { --header-height: 2.75rem }
}

@media (height < 30rem) and (width < 40rem) {
  .studio:is(.playing, .paused) { --caption-height: 7.25rem }
}

@media (height < 30rem) and (width >= 40rem) {
  .studio { --caption-height: 4.25rem }
}

/* The look takes a pressed or chosen button out of a high-contrast theme, which would leave it with
   this page's pale colors. Here it keeps the theme's, and has a heavy border. */
@media (forced-colors: active) {
  .studio button { forced-color-adjust: auto }

  .studio button:is([aria-pressed="true"], [aria-current="true"]) {
    border: 3px solid;
    color: ButtonText;
    background: ButtonFace;
  }
}
