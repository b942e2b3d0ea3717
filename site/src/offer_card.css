article { position: relative }
.best { border-color: var(--primary); box-shadow: 0 0 0 1px var(--primary) }
.merits { position: absolute; inset-block-start: -.7rem; inset-inline-end: 1rem; display: flex; gap: .25rem }
.merits .badge { background: var(--primary); color: var(--primary-foreground) }
details { padding: 0; border: 0; font-size: .875rem }
details p { margin-block: .375rem 0 }
summary { color: var(--muted-foreground); font-weight: 400 }
.comes-off { padding: .5rem .75rem 0; border-radius: var(--radius); background: color-mix(in oklab, #e0a020 14%, var(--card)) }
.comes-off h4 { margin: 0; font-size: .875rem }
