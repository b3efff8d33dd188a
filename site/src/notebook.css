.notes {
  margin: -0.5rem -0.5rem 0;
  padding: 0;
  list-style: none;
}

.notes li, .twelve {
  display: flex;
  align-items: center;
  gap: 0.6rem;
}

.notes li { margin: 0; padding: 0.25rem 0.5rem; border-radius: 0.5rem; line-height: 1.2 }
.notes li.on-air { background: var(--edge) }
.notes div { flex: 1 }
.notes small { display: block; color: var(--haze) }
.twelve { gap: 0.4rem; font-size: 0.8rem; color: var(--gold) }
p { font-size: 0.8rem }
