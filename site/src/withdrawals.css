h3 { margin: 1rem 0 0; font-size: 1.05rem }

.withdrawals {
  display: grid;
  grid-template-columns: repeat(auto-fill, minmax(min(18rem, 100%), 1fr));
  column-gap: 2rem;
  margin: 0;
  padding: 0;
  list-style: none;
}

li {
  display: flex;
  align-items: center;
  gap: 0.5rem;
  min-height: 2.75rem;
  margin: 0;
  border-bottom: 1px solid var(--rule);
}

li > :first-child { flex: 1; overflow-wrap: anywhere }
