select, input { flex: none; width: 100% }
h3 { margin: 0 0 .25rem; font-size: .875rem }
.planned { font-size: .8125rem }
.outside { margin: -.375rem 0 0; font-size: .8125rem }

.saving { margin: 0; font-size: .8125rem; color: var(--muted-foreground) }
.saving strong { display: block; font-size: 2rem; line-height: 1.1; letter-spacing: -.02em; color: var(--success) }
.saving.none strong { color: var(--muted-foreground) }

.shifts { margin: 0; padding: 0; font-size: .8125rem }
.shifts li { display: flex; justify-content: space-between; margin: 0; padding-block: .125rem }
.shifts .total { margin-top: .25rem; border-top: 1px solid var(--border); font-weight: 650 }
