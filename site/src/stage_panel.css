.stage { display: grid; grid-template-columns: minmax(0, 1fr); gap: 0.75rem; max-width: 44rem; padding-block: 1.1rem }
h2 { margin: 0 }
