.clauses { margin: 0; padding: 0; list-style: none; counter-reset: clause }

li {
  display: grid;
  grid-template-columns: 16rem minmax(0, 40rem);
  gap: 0.4rem 1.5rem;
  margin: 0;
  padding-block: 1.1rem;
  border-block-start: 1px solid var(--border);
  font-size: 1rem;
  line-height: 1.55;
}

li h2 { font-size: 1.15rem }
h2::before { counter-increment: clause; content: counter(clause); display: inline-block; width: 1.6rem; color: var(--primary-text) }
b, dd { font-weight: 600; color: var(--primary-text) }

dl { display: grid; grid-template-columns: auto 1fr; gap: 0.25rem 1.5rem; margin-block-start: 0.6rem }
dt { font-size: inherit }
dd { margin: 0 }

@media (max-width: 60rem) {
  li { grid-template-columns: minmax(0, 1fr) }
}
