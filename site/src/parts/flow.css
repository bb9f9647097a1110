.flow-diagram { display: grid; grid-template-columns: 8rem minmax(0, 1fr) 12rem }

ul { position: relative; margin: 0; padding: 0; list-style: none }
li { position: absolute; inset-inline: 0; display: flex; align-items: center; min-height: 1.5px; margin: 0 }
li > * { padding: 0 0.6rem; font-size: 0.85rem; line-height: 1.3; color: var(--muted-foreground); text-decoration: none }
b { display: block; font-size: 0.95rem; color: var(--foreground) }
a:hover b { text-decoration: underline }

.sources li { justify-content: end; text-align: end; border-inline-end: 8px solid var(--foreground) }
.ends li { border-inline-start: 8px solid var(--fate) }
.ends [data-fate="claimed"] b { font: 600 1.3rem var(--font-heading); color: var(--primary-text) }

svg { width: 100%; height: 100% }

path {
  fill: var(--fate);
  stroke: var(--fate);
  stroke-width: 0.6;
  vector-effect: non-scaling-stroke;
  opacity: 0.42;
  transition: opacity 0.15s;
}

path[data-fate="claimed_twice"], path[data-fate="over_ceiling"], path[data-fate="over_limit"], path[data-fate="no_hours"], path:hover { opacity: 0.85 }
path.faded { opacity: 0.06 }

@media (max-width: 40rem) {
  .flow-diagram { grid-template-columns: 6.3rem minmax(0, 1fr) 9.6rem }
  li > * { padding: 0 0.35rem; font-size: 0.75rem }
}
