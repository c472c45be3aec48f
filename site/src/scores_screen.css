.columns { align-items: start }
.row { flex-wrap: nowrap }
.row-link { color: var(--primary-text); font-weight: 500 }
