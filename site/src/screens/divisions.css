.periods { margin-block: 0.6rem }
.periods li { flex-wrap: wrap; justify-content: space-between }
.periods strong { font-weight: 600; color: var(--primary-text) }

form label { flex: 0 1 14rem }
form button { align-self: end }
