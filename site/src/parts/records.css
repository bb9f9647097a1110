.eyebrow a { color: inherit; text-decoration: none }

.breakdown { display: grid; gap: 0 }

.breakdown div {
  display: flex;
  justify-content: space-between;
  gap: 1.5rem;
  padding: 0.6rem 0;
  border-block-end: 1px solid var(--border);
}

.breakdown dt { color: var(--foreground) }
.breakdown dd { margin: 0; white-space: nowrap }
.breakdown small { display: block; margin-inline-start: 1.15rem; color: var(--muted-foreground) }
.breakdown .total, .breakdown .total dt { font-weight: 700 }
.breakdown .total:last-child { border-block-end: 3px double var(--foreground) }
