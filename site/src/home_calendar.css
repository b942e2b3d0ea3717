label { display: flex; gap: .5rem; align-items: center; width: 100%; min-height: 2.75rem; padding-inline: .625rem; border: 1px solid var(--border); border-radius: var(--radius); background: var(--card); cursor: pointer }
label:hover, .ticked { border-color: var(--primary) }
input { margin: 0 }
.ticked { background: color-mix(in oklab, var(--primary) 16%, var(--card)); font-weight: 600 }
label.closed { border-color: transparent; background: var(--muted); color: var(--muted-foreground); cursor: default }
label.booked { --primary: #2c7a4b; border-color: var(--primary); box-shadow: 0 0 0 1px var(--primary) }
