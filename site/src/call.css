.call, .caller {
  display: flex;
  align-items: center;
  gap: 1rem;
}

.caller { flex: 1; min-width: 0 }
.caller > :global(.flag) { width: 4rem }
.caller h2 { font-size: 1rem }
.caller small { margin-inline-start: 0.3rem; font-weight: 400; color: var(--haze) }

.caller p {
  font-size: 1.25rem;
  font-style: italic;
  line-height: 1.25;
  color: var(--gold);
  animation: arrive 0.5s ease-out;
}

.awards {
  display: flex;
  gap: 0.35rem;
  margin: 0;
  padding: 0;
  list-style: none;
}

.awards li {
  display: grid;
  grid-template-rows: 1.5rem 1.25rem;
  place-items: center;
  width: 2.6rem;
  margin: 0;
  padding-block: 0.2rem 0.35rem;
  border: 1px solid var(--edge);
  border-radius: 0.5rem;
  background: var(--night);
}

.awards li.next { border-color: var(--gold); color: var(--gold) }

@keyframes arrive {
  from { opacity: 0; translate: 1.5rem 0 }
}

@media (width < 75rem) {
  .caller p { font-size: 1rem }
  .caller > :global(.flag) { width: 2.75rem }
}

/* The greeting is a clue, so where it would be cut off it takes the flag's room. */
@media (width < 24rem), (40rem <= width < 52rem), (68rem <= width < 75rem) and (height < 30rem) {
  .call { gap: 0.5rem }
  .caller > :global(.flag) { display: none }
  .caller :is(h2, p) { font-size: 0.9rem }
}

@media (width < 40rem) {
  .call { flex-wrap: wrap; gap: 0.4rem }
  .caller :is(h2, p) { font-size: 0.9rem }
  .caller { flex-basis: 100%; height: 3.75rem; gap: 0.75rem }
}

@media (height < 30rem) and (width < 40rem) {
  .call { row-gap: 0 }
}

@media (prefers-reduced-motion: reduce) {
  .caller p { animation: none }
}
