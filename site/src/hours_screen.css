label { gap: .125rem }
.off select { background-color: var(--muted); color: var(--muted-foreground) }
.unusual select { border-color: var(--primary); box-shadow: 0 0 0 1px var(--primary); font-weight: 600 }
