@import "stet/look";

@palette { color: #ffd45e }

:root {
  --night: #0b051d;
  --panel: #1a0f3a;
  --edge: #35246b;
  --gold: #ffd45e;
  --chalk: #f6f0ff;
  --haze: #b7a6e0;
  --radius: 10px;
  --font-sans: system-ui, sans-serif;
}

body { background: var(--night) }

.studio {
  display: grid;
  grid-template: "header header" auto "stage panel" minmax(0, 1fr) "caption panel" auto / minmax(0, 1fr) 20rem;
  height: 100dvh;
  background: var(--night);
  color: var(--chalk);
}

.studio > header {
  grid-area: header;
  display: flex;
  align-items: center;
  gap: 0.75rem;
  padding: 0.6rem 1rem;
  border-bottom: 1px solid var(--edge);
}

h1 {
  margin-inline-end: auto;
  font-size: 1.35rem;
  font-style: italic;
  font-weight: 800;
  color: var(--gold);
}

.stage { grid-area: stage; position: relative }

.stage canvas {
  position: absolute;
  inset: 0;
  width: 100%;
  height: 100%;
}
