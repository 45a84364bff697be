.running-order { --half-width: 26rem; padding-block: 1.1rem 1.5rem }
.running-order + .running-order { border-top: 1px solid var(--foreground) }
.halves { column-gap: 4rem }
h2 { margin-bottom: 0.5rem }
p { margin-bottom: 0.5rem; font-size: 0.82rem }

@media print {
  .running-order { --half-width: 17rem; break-before: page; font-size: 0.7rem }
  .halves { column-gap: 1.5rem }
}
