.lifter {
  display: grid;
  flex: 1;
  grid-template: "name lost swap pin" "note note swap pin" / minmax(0, 1fr) auto auto auto;
  align-items: center;
  column-gap: 0.25rem;
  min-width: 0;
  line-height: 1.3;
}

.name, small { max-width: 100%; overflow: hidden; text-overflow: ellipsis; white-space: nowrap }
.name { display: block; justify-self: start; color: var(--ink); font-weight: 700 }
.name:hover { text-decoration: underline }
small { grid-area: note; color: var(--verdict, var(--muted-foreground)); font-size: 0.75rem }
.lost { margin-inline-end: 0.25rem; font-size: 0.82rem; font-variant-numeric: tabular-nums }
.hardest .lost { color: var(--ink); font-weight: 700 }

.swap { grid-area: swap }
.pin { grid-area: pin }
.icon { color: var(--muted-foreground) }
.icon.offered { box-shadow: inset 0 0 0 1px; color: var(--foreground) }
.icon[aria-pressed="true"] { background: var(--foreground); color: var(--background) }
