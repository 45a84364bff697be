.scoreboard {
  display: flex;
  flex-wrap: wrap;
  align-items: center;
  gap: 0.5rem 1rem;
  padding-block: 0.45rem;
  border-bottom: 1px solid var(--rule);
}

dl { display: grid; flex: 1 1 36rem; grid-template-columns: repeat(4, 1fr); gap: 0.4rem 1rem; margin: 0 }
dt { margin: 0; color: var(--muted-foreground); font-size: 0.75rem; font-weight: 400 }
dd { margin: 0; color: var(--verdict); font-size: 0.8rem; line-height: 1.25 }
strong { color: var(--foreground); font: 700 1.35rem / 1.15 var(--font-heading) }
.row { flex: 0 1 21rem; justify-content: end; margin-inline-start: auto; outline: none }
.hint { color: var(--muted-foreground); font: italic 0.95rem / 1.25 var(--font-heading) }

@media (max-width: 46rem) {
  dl { grid-template-columns: 1fr 1fr }
  .row { justify-content: start; margin: 0 }
}
