.lead {
  display: grid;
  grid-template-columns: minmax(0, 1.25fr) minmax(0, 1fr);
  gap: 2rem 4rem;
  padding-block: 2rem;
}

.kicker {
  color: var(--alarm);
  font-size: 0.8rem;
  font-weight: 700;
  letter-spacing: 0.08em;
  text-transform: uppercase;
}

h1 {
  margin-block: 0.6rem 1rem;
  font-size: clamp(1.9rem, 3.8vw, 3.1rem);
  font-weight: 700;
  line-height: 1.06;
  overflow-wrap: anywhere;
}

.summary { font: 1.25rem / 1.45 var(--font-heading); overflow-wrap: anywhere }
.aside { margin: 0.2rem 0 0; color: var(--muted-foreground) }

.ranking { margin: 0 }
figcaption { display: flex; flex-wrap: wrap; gap: 0.2rem 1rem; margin: 0 0 0.6rem }
figcaption strong { flex-basis: 100%; color: var(--foreground); font-size: 1rem }
.key { display: inline-flex; align-items: center; gap: 0.35rem; font-size: 0.8rem }
.key i { width: 0.75rem; height: 0.75rem }

ol { margin: 0; padding: 0; list-style: none }

li {
  display: grid;
  grid-template-columns: 7rem 1fr 3.75rem;
  align-items: center;
  gap: 0.5rem;
  margin: 0;
  font-size: 0.82rem;
  line-height: 1.25rem;
}

.name { overflow: hidden; text-overflow: ellipsis; white-space: nowrap }
.amount { text-align: end; font-variant-numeric: tabular-nums; white-space: nowrap }
.track { position: relative; display: flex; height: 0.8rem; border-left: 1px solid var(--foreground) }
.track i { transition: width 0.25s }
.waiting { background: var(--tone, var(--slate)) }
.plates { background: var(--tone, var(--slate)); opacity: 0.4 }
i.kept { width: 2px; background: var(--foreground) }
.track .kept { position: absolute; inset-block: -2px; outline: 1px solid var(--background) }
.hardest { --tone: var(--alarm); color: var(--alarm); font-weight: 700 }

@media (max-width: 56rem) {
  .lead { grid-template-columns: minmax(0, 1fr) }
}
