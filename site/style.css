@import "stet/look";

@palette { color: #ffd45e }

:root {
  --night: #0b051d;
  --panel: #1a0f3a;
  --edge: #35246b;
  --gold: #ffd45e;
  --chalk: #f6f0ff;
  --haze: #b7a6e0;
  --radius: 10px;
  --font-sans: system-ui, sans-serif;
}

body { background: var(--night) }

.studio {
  display: grid;
  grid-template: "header header" auto "stage panel" minmax(0, 1fr) "caption panel" auto / minmax(0, 1fr) 20rem;
  height: 100dvh;
  background: var(--night);
  color: var(--chalk);
}

.studio > header {
  grid-area: header;
  display: flex;
  align-items: center;
  gap: 0.75rem;
  padding: 0.6rem 1rem;
  border-bottom: 1px solid var(--edge);
}

h1 {
  margin-inline-end: auto;
  font-size: 1.35rem;
  font-style: italic;
  font-weight: 800;
  color: var(--gold);
}

.stage { grid-area: stage; position: relative }

.stage canvas {
  position: absolute;
  inset: 0;
  width: 100%;
  height: 100%;
}

.studio > header { min-height: 3.5rem }
.studio :is(h1, h2, h3, p) { margin-block: 0 }
.studio h2 { font-size: 1.15rem; font-weight: 700 }
.studio .muted { color: var(--haze) }
.stage canvas { touch-action: none; user-select: none }

.score {
  display: flex;
  align-items: center;
  gap: 0.4rem;
  font-size: 1.15rem;
  font-weight: 700;
  font-variant-numeric: tabular-nums;
  white-space: nowrap;
}

.score svg { color: #ff7eb6 }

/* Its height is fixed, so that the stage doesn't shift as the words change. */
.caption {
  grid-area: caption;
  display: grid;
  align-items: center;
  height: 5.5rem;
  padding-inline: 1.25rem;
  border-top: 1px solid var(--edge);
  background: var(--panel);
}

.panel {
  grid-area: panel;
  display: flex;
  flex-direction: column;
  gap: 1rem;
  padding: 1.25rem;
  overflow-y: auto;
  border-inline-start: 1px solid var(--edge);
  background: var(--panel);
}

dialog { background: var(--panel); border-color: var(--edge); max-width: 24rem }
dialog .row { margin-top: 1rem }

.flag { flex: none; width: 1.7rem; border-radius: 2px }
