.paper {
  display: grid;
  grid-template-columns: minmax(0, 1fr);
  gap: 1.4rem;
  width: 100%;
  max-width: 52rem;
  margin-inline: auto;
  padding: clamp(1rem, 5vw, 3.5rem);
  background: white;
  color: var(--foreground);
  box-shadow: 0 0 0 1px rgb(0 0 0 / 0.07), 0 6px 24px rgb(0 0 0 / 0.08);
  --row-background: white;
}

.paper > :global(*) { margin-block: 0 }

.paper > header {
  display: flex;
  flex-wrap: wrap;
  justify-content: space-between;
  align-items: end;
  gap: 0.5rem 2rem;
  padding-block-end: 0.8rem;
  border-block-end: 3px solid var(--primary);
}

.paper h2 { font-size: 1.7rem }

.particulars { display: grid; grid-template-columns: repeat(auto-fit, minmax(min(17rem, 100%), 1fr)); gap: 0.6rem 2rem }
.particulars dt { font-size: 0.8rem; color: var(--muted-foreground) }
.particulars dd { margin: 0; overflow-wrap: anywhere }

.figures :global(td) { height: auto; padding-block: 0.3rem }
.weight-subtotal, .weight-total { font-weight: 700 }
.figures :global(td:first-child) .weight-part { display: block; padding-inline-start: 1rem }
.figures :global(tr:has(.weight-total) td) { border-block: 1px solid var(--foreground) }

.paper .signatures { display: flex; gap: 2rem; margin-block-start: 3rem; break-inside: avoid }
.signatures p { flex: 1; padding-block-start: 0.3rem; border-block-start: 1px solid var(--foreground); font-size: 0.8rem }

@media screen and (max-width: 40rem) {
  .figures :global(:is(td, th)) { min-width: 0; padding-inline: 0.2rem; font-size: 0.72rem }
  .figures :global(th), .figures :global(th *) { white-space: normal }
  .figures :global(td:first-child) .weight-part { padding-inline-start: 0.4rem }
  .paper .signatures { gap: 1rem }
}

@media print {
  .paper { gap: 0.7rem; max-width: none; padding: 0; box-shadow: none; font-size: 10pt }
  .figures :global(td) { padding-block: 0.05rem; font-size: 9pt }
  .paper .signatures { margin-block-start: 2.2rem; break-before: avoid }
  .paper + .paper { break-before: page }
}
