figure { margin: 0 }
svg { display: block; width: 100%; max-width: 26rem; margin-inline: auto }

figcaption {
  min-height: 2.8em;
  margin-top: 0.5rem;
  line-height: 1.4;
  color: var(--haze);
}

.land { opacity: 0.22; transition: opacity 0.5s }
.land.lit { opacity: 1 }
.route { fill: none; stroke: var(--gold); stroke-linecap: round; filter: drop-shadow(0 0 1px var(--night)) }
.capital rect { fill: var(--night) }
.capital text { fill: var(--chalk); font-size: 11px; font-weight: 700; text-anchor: middle }
.capital.voter rect { fill: var(--chalk) }
.capital.voter text { fill: var(--night) }
