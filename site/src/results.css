.verdict { outline: none }
.verdict h2 { font-size: 1.9rem; font-style: italic; font-weight: 800; color: var(--gold) }
.verdict p:first-of-type { color: var(--chalk) }

.figures {
  display: flex;
  justify-content: space-between;
  margin: 0;
  padding-block: 0.6rem;
  border-block: 1px solid var(--edge);
}

.figures div { display: block }
.figures dt { font-size: 0.8rem; color: var(--haze) }
.figures dd { margin: 0; font-size: 1.15rem; font-weight: 700 }

.actions { display: grid; grid-template-columns: 1fr 1fr; gap: 0.5rem }

.standings { --border: var(--edge); flex: none; font-size: 0.8rem }
.standings :global(table) { width: 100%; min-width: 0 }
.standings :global(th) { font-size: 0.75rem }
.standings :global(tr) { border-color: var(--edge) }
.standings :global(td:last-child) { font-weight: 700 }
.standings :global(:is(th, td)) { height: auto; padding: 0.3rem 0.2rem; background: none; border-color: var(--edge) }
.entrant { display: flex; align-items: center; gap: 0.35rem; white-space: nowrap }
.entrant :global(.flag) { width: 1.2rem }

.retrace {
  display: flex;
  flex-wrap: wrap;
  align-items: baseline;
  justify-content: space-between;
  column-gap: 1rem;
}

.retrace label { font-weight: 700 }
.retrace p { color: var(--haze); font-variant-numeric: tabular-nums }

.track { display: flex; flex-basis: 100%; align-items: center; gap: 0.75rem }
.track button { flex: none; height: 2rem; min-height: 0 }

/* A finger drags a slider without any click or mousedown. */
.settling input { pointer-events: none }

/* The track has the colors of the line, so it's also the chart's key. */
.retrace input {
  appearance: none;
  width: 100%;
  height: 1.75rem;
  background: linear-gradient(to right in hsl longer hue, hsl(190 100% 74%), hsl(45 100% 74%)) center / 100% 6px no-repeat;
}

.replaying input { min-width: 0; background-image: linear-gradient(var(--gold), var(--gold)) }

.retrace input::-webkit-slider-runnable-track { height: 6px; background: none }
.retrace input::-moz-range-track { background: none }
.retrace input::-moz-range-progress { background: none }

.retrace input::-webkit-slider-thumb {
  appearance: none;
  width: 20px;
  height: 20px;
  margin-top: -7px;
  border: 3px solid var(--panel);
  border-radius: 50%;
  background: var(--chalk);
}

/* A high-contrast theme draws no gradients. */
@media (forced-colors: active) {
  .retrace input::-webkit-slider-runnable-track { background: CanvasText }
  .retrace input::-moz-range-track { background: CanvasText }
}

@media (width < 40rem) {
  .retrace p { flex-basis: 100%; font-size: 0.8rem }
}
