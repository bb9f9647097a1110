.timeline { display: grid; grid-template-columns: 12.5rem minmax(0, 1fr) auto; column-gap: 1rem; margin: 0; padding: 0; list-style: none }
li { display: grid; grid-column: 1 / -1; grid-template-columns: subgrid; align-items: center; margin: 0 }
b { display: block; font-weight: 500; overflow-wrap: anywhere }
small { color: var(--muted-foreground) }
.row { --gap: 0.2rem; flex-wrap: nowrap; justify-content: space-between }

.track { position: relative; align-self: stretch; min-height: 3.1rem }
.track > * { position: absolute }
.period { inset-block: 0; background: var(--selected) }
.span { inset-block: calc(50% - 0.4rem); min-width: 4px; border-radius: 3px; background: var(--fate) }

.years .track { grid-column: 2; min-height: 1.5rem; border-block-start: 1px solid var(--input) }
.years small { padding: 0.2rem 0.3rem 0; border-inline-start: 1px solid var(--input) }

@media (max-width: 40rem) {
  .timeline { grid-template-columns: minmax(0, 1fr) auto }
  .track, .years .track { grid-area: 2 / 1 / auto / -1; min-height: 1.5rem }
  li:not(.years) { padding-block: 0.3rem }
}
