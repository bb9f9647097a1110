.equation {
  display: grid;
  grid-template-columns: repeat(3, auto) auto;
  gap: 0;
  border: 1px solid var(--border);
  border-radius: calc(var(--radius) * 2);
  overflow: hidden;
}

.equation div { position: relative; display: grid; gap: 0.2rem; padding: 1.1rem 1.5rem }
.equation dt { font-size: 0.85rem; color: var(--muted-foreground) }
.equation dd { margin: 0; font: 600 clamp(1.15rem, 2vw, 1.7rem) var(--font-heading) }
.equation .claimed dd { color: var(--primary-text) }
.equation .requested { background: var(--primary); color: var(--primary-foreground) }
.equation .requested dt { color: inherit }

.equation [data-sign]::before {
  content: attr(data-sign);
  position: absolute;
  inset: auto auto 1.15rem -0.9rem;
  font-size: 1.4rem;
  color: var(--muted-foreground);
}

@media (max-width: 60rem) {
  .equation { grid-template-columns: 1fr }
  .equation div { grid-template-columns: 1fr auto; align-items: baseline; padding: 0.6rem 1rem 0.6rem 1.9rem }
  .equation [data-sign]::before { inset: 0.65rem auto auto 0.7rem; font-size: 1rem }
}

.limits { display: grid; gap: 1rem; margin: 0; padding: 0; list-style: none }
.limits li { display: flex; flex-wrap: wrap; justify-content: space-between; gap: 0.35rem 1rem }
.limits b { font-weight: 500 }
.limits span { color: var(--muted-foreground) }
.limits strong { color: var(--destructive); font-weight: 500 }

.steps { display: grid; grid-template-columns: repeat(auto-fill, minmax(15rem, 1fr)); gap: 1rem; padding: 0; list-style: none; counter-reset: step }
.steps li { margin: 0 }
.steps a { font: 600 1.15rem/2 var(--font-heading) }
.steps a::before { counter-increment: step; content: counter(step) ". " }
