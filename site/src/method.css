.method {
  display: grid;
  grid-template-columns: repeat(auto-fit, minmax(17rem, 1fr));
  gap: 0.75rem 2rem;
  margin-top: 2.5rem;
}

h2 { grid-column: 1 / -1; margin: 0 }
p { margin: 0; font: 1rem / 1.45 var(--font-heading) }
