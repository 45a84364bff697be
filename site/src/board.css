.legend {
  display: flex;
  flex-wrap: wrap;
  gap: 0.2rem 1.4rem;
  margin: 0;
  color: var(--muted-foreground);
  font-size: 0.8rem;
}

.legend span { display: inline-flex; align-items: center; gap: 0.45rem }
.line { width: 1.2rem; border-top: 2px solid var(--foreground) }
.kept { border-top: 2px dotted var(--muted-foreground) }
.latest { height: 14px; border-left: 2px dashed var(--relief) }
.dot { width: 8px; height: 8px; border-radius: 50%; background: var(--slate) }
.block { width: 6px; height: 12px; background: var(--slate) }
.diamond { width: 8px; height: 8px; border: 1.5px solid var(--slate); rotate: 45deg }

.platform {
  display: grid;
  grid-template-columns: 20rem 1fr 1fr;
  gap: 0.75rem 1.75rem;
  padding-block: 1.1rem;
  break-inside: avoid;
  border-bottom: 1px solid var(--foreground);
}

h2 { margin-bottom: 0.5rem }
.lineup { display: flex; flex-direction: column; min-width: 0 }
.unused { align-self: center; color: var(--muted-foreground); font: italic 1.1rem var(--font-heading) }

@media (max-width: 72rem) {
  .platform { grid-template-columns: 1fr 1fr }
  .lineup { grid-column: 1 / -1 }
}

@media screen and (max-width: 46rem) {
  .platform { grid-template-columns: minmax(0, 1fr) }
}

.cards { flex: 1; min-height: 3rem }

.swap-prompt {
  position: fixed;
  inset: auto 1rem 1rem;
  z-index: 3;
  display: flex;
  align-items: center;
  gap: 1rem;
  width: fit-content;
  margin-inline: auto;
  padding: 0.5rem 0.5rem 0.5rem 1rem;
  border-radius: var(--radius);
  background: var(--foreground);
  color: var(--background);
}

.swap-prompt button { flex: none; background: var(--background); color: var(--foreground) }
