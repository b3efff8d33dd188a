.account { flex: none }
.account p { padding-bottom: 0.5rem; font-size: 0.8rem }

/* It borrows some of the panel's padding, so that the longest names fit beside a scroll bar. */
.calls { --border: #35246b; margin-inline: -0.75rem; padding-inline: 0; font-size: 0.75rem }
.calls :global(table) { width: 100%; min-width: 0; table-layout: auto }
.calls :global(tr) { --row-background: var(--panel) }
.calls :global(tr:has(button:hover)) { --row-background: #25174f }
.calls :global(tr:has([aria-current="true"])) { --row-background: #35246b }

.calls :global(:is(th, td)) {
  width: auto;
  height: auto;
  padding: 0.3rem 0.15rem;
  font-size: inherit;
  line-height: 1.25;
  vertical-align: top;
}

.calls :global(:is(th, td):last-child) { padding-inline-end: 0.5rem }
.calls :global(thead th) { background: none }
.calls :global(thead th:first-child) { padding-inline-start: 1.65rem }

small { display: block; font-size: 0.7rem; color: var(--haze) }
.thrown { color: var(--gold) }
.better { color: #8ff0b4 }
.worse { color: #ff9aa8 }

.calling { display: block; padding-inline-start: 1.5rem }
.calling b { float: left; width: 1.2rem; margin-inline-start: -1.5rem; text-align: end }

/* In the pause dialog, the table takes what room the buttons leave, and scrolls under its header. */
.so-far { display: flex; flex: 0 1 auto; flex-direction: column; min-height: 0; margin: 0 }
.so-far h3 { margin: 0; font-size: 0.9rem; font-weight: 700 }
.so-far .calls { overscroll-behavior: contain; scrollbar-width: thin; outline-offset: -2px }
.so-far .calls :global(thead th) { background: var(--panel) }

@media (height < 30rem) {
  .so-far h3 { position: absolute; clip-path: inset(50%) }
}
