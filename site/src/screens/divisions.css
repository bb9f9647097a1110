.periods { margin-block: 0.6rem }
.periods li { flex-wrap: wrap }
.periods li > div { flex-basis: 16rem }
.periods strong { font-weight: 600; color: var(--primary-text) }

form { align-items: end }
