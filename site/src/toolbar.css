.toolbar {
  display: flex;
  flex-wrap: wrap;
  align-items: center;
  gap: 0.5rem 1.5rem;
  padding-block: 0.55rem;
  border-block: 1px solid var(--foreground);
}

.group { display: flex; align-items: center }
.count { min-width: 6.25rem; font-weight: 700; text-align: center }
.history { margin-inline-start: auto }
