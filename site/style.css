@import "stet/look";

@palette { color: #2f4a6b; gray: warm; buttons: ink }

:root {
  --background: light-dark(#fbf7ef, #1a1816);
  --alarm: light-dark(#b3261e, #ff8f84);
  --relief: light-dark(#1c6b45, #74d3a0);
  --slate: light-dark(#4c5866, #a7b3c2);
  --rule: light-dark(#ded6c6, #3a3631);
  --font-heading: "Iowan Old Style", Charter, Georgia, "Liberation Serif", serif;
  --font-sans: "Helvetica Neue", Arial, "Liberation Sans", sans-serif;
  --radius: 3px;
}

.paper { max-width: 84rem; margin-inline: auto; padding: 0 clamp(1rem, 3vw, 2.5rem) 4rem }

.masthead {
  display: flex;
  flex-wrap: wrap;
  align-items: center;
  justify-content: space-between;
  gap: 0.5rem 1rem;
  padding-block: 1rem;
  border-bottom: 4px double var(--foreground);
}

.nameplate {
  display: flex;
  flex-wrap: wrap;
  align-items: baseline;
  gap: 0.1rem 1rem;
  margin: 0;
  font: italic 700 1.7rem var(--font-heading);
}

.nameplate small { color: var(--muted-foreground); font: 0.85rem var(--font-sans) }

h2 { font: 700 1.5rem / 1.2 var(--font-heading) }

.wide-dialog { width: min(42rem, 100vw - 2rem); max-width: none }

/* The dialog hangs from the top, so that the text stays put as the table comes and goes. The table
   scrolls in whatever height is left. */
.list-dialog { margin-top: 1rem }
.list-dialog form { display: flex; flex-direction: column; gap: 0.6rem; max-height: calc(100dvh - 5.25rem) }
.start-list { min-height: min(14rem, 20vh); max-height: 30vh; font-family: ui-monospace, monospace }
.roster-table { min-height: 6rem }
.roster-table td:nth-child(-n + 2), .call-table td:nth-child(2) { white-space: normal; overflow-wrap: anywhere }

@media (max-height: 44rem) {
  .start-list { max-height: 20vh }
}

/* On a phone that's held sideways no height is left, so the dialog scrolls too. */
@media (max-height: 36rem) {
  .list-dialog form { max-height: none }
  .roster-table { max-height: 50vh }
}

/* A lifter has the same ink on their card as in the charts. Red is kept for the hardest hit. */
.ink-0 { --ink: light-dark(#1f5fa8, #7db4f5) }
.ink-1 { --ink: light-dark(#8f6500, #e6b94f) }
.ink-2 { --ink: light-dark(#0f766e, #56cfc2) }
.ink-3 { --ink: light-dark(#7a45a3, #c9a2ec) }
.ink-4 { --ink: light-dark(#557217, #a9cc62) }
.ink-5 { --ink: light-dark(#55504a, #c4bdb3) }
.hardest { --ink: var(--alarm) }

/* The controls stay in view above the charts, if there's room for both. */
@media (min-width: 60rem) and (min-height: 36rem) {
  .controls { position: sticky; top: 0; z-index: 2; background: var(--background) }
  html { scroll-padding-top: 8rem }
}

.better { --verdict: var(--relief) }
.worse { --verdict: var(--alarm) }

.fields, .halves { display: grid; gap: 0.75rem 1.5rem }
.fields { grid-template-columns: repeat(auto-fit, minmax(8rem, 1fr)); align-items: end }
.halves { grid-template-columns: repeat(auto-fit, minmax(min(var(--half-width, 18rem), 100%), 1fr)) }
:is(.lift-table, .roster-table, .call-table) :is(th, td) { height: auto; padding-block: 0.25rem }
.lift-table :is(th, td) { padding-inline: 0.3rem }
.lift-table th { white-space: normal }
.halves h3 { margin-bottom: 0.4rem; font-size: 1.05rem }

@media (max-width: 30rem) {
  .call-table :is(th, td) { padding-inline: 0.25rem }
  .call-table th { font-size: 0.72rem }
}

.views { justify-content: space-between; margin-top: 0.5rem }

@media print {
  :root { --background: white }
  .controls, [role="tablist"], .masthead .row, .lineup button:not(.name) { display: none }
  .lift-table th:nth-last-child(-n + 3) { width: 0 }
  i { print-color-adjust: exact }
}
