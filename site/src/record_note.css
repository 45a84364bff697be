.record-note {
  display: flex;
  flex-wrap: wrap;
  align-items: center;
  gap: 0.5rem 1.5rem;
  padding-block: 0.55rem;
  border-top: 1px solid var(--rule);
}

p { flex: 1 1 20rem; margin: 0; font: italic 0.95rem / 1.3 var(--font-heading) }

@media print {
  .record-note { display: none }
}
