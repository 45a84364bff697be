.stage { display: grid; grid-template-columns: minmax(0, 1fr); gap: 0.75rem; max-width: 44rem; padding-block: 1.1rem }
h2 { margin: 0 }
header { display: flex; align-items: end; gap: 0.5rem }
header button { flex: none }
hgroup { flex: 1; min-width: 0; overflow-wrap: anywhere }

.up-next { margin: 0; padding: 0; list-style: none; border-top: 1px solid var(--foreground) }
li { display: flex; align-items: center; gap: 0.5rem; margin: 0; padding-block: 0.4rem; border-bottom: 1px solid var(--rule) }
li div { flex: 1; min-width: 0; overflow-wrap: anywhere }
li small { display: block; color: var(--muted-foreground) }
li button { flex: none; min-height: 2.75rem }
