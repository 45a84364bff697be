.lifter { display: flex; flex: 1; align-items: center; min-width: 0 }
.who { display: grid; flex: 1; justify-items: start; min-width: 0; line-height: 1.3 }
.who > * { max-width: 100%; overflow: hidden; text-overflow: ellipsis; white-space: nowrap }
.name { display: block; color: var(--ink); font-weight: 700 }
small { color: var(--muted-foreground); font-size: 0.75rem }
.lost { margin-inline: 0.4rem; font-size: 0.82rem; font-variant-numeric: tabular-nums }
.hardest .lost { color: var(--ink); font-weight: 700 }

.icon { flex: none; color: var(--muted-foreground) }
.icon[aria-pressed="true"] { background: var(--foreground); color: var(--background) }
