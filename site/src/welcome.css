.start-bar {
  display: flex;
  align-items: center;
  gap: 0.75rem;
}

.start-bar > div { flex: 1 }

.start-bar .primary {
  padding: 0.8rem 1.5rem;
  font-size: 1.1rem;
  font-weight: 700;
}

.steps {
  display: grid;
  gap: 0.9rem;
  margin: 0;
  padding-inline-start: 1.4rem;
  color: var(--haze);
}

.steps li::marker { color: var(--gold); font-weight: 700 }
.steps strong { display: block; color: var(--chalk) }

.keys {
  display: grid;
  grid-template-columns: auto 1fr;
  gap: 0.5rem 1rem;
  margin: auto 0 0;
  padding-top: 1rem;
  border-top: 1px solid var(--edge);
}

.keys dt { color: var(--haze) }
.keys dd { margin: 0 }
.keys kbd { border-color: var(--haze); color: var(--chalk) }

.by-touch { display: none }

@media (pointer: coarse) {
  .by-touch { display: block }
  .keys { display: none }
}

@media (width < 40rem), (height < 30rem) {
  .start-bar p { font-size: 0.8rem }
}

/* Here the Ghost switch shares a line with the contest's number, which mustn't wrap. */
@media (width < 48rem), (68rem <= width < 75rem) {
  .start-bar.has-switch { gap: 0.5rem }
  .start-bar.has-switch .primary { padding-inline: 0.75rem }
  .start-bar.has-switch h2 { font-size: 1rem }
  .start-bar.has-switch p { font-size: 0.8rem }
}

@media (width < 40rem) {
  .start-bar { flex-wrap: wrap; gap: 0.5rem }
  .start-bar > div { flex-basis: 100% }
  .start-bar.has-switch > div { flex-basis: calc(100% - 7rem) }
  .start-bar .primary { flex: 1; padding-block: 0.5rem }
}
