.grants { display: grid; grid-template-columns: repeat(auto-fill, minmax(min(22rem, 100%), 1fr)); gap: 1.25rem; align-items: start }
.card { border-block-start: 4px solid var(--fate) }
.card header { --gap: 0.2rem; flex-wrap: nowrap }
.card .list { margin-block: 0 }
