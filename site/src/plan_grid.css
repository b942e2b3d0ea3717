.scroller { position: relative; overflow-x: auto; padding: .75rem .75rem .75rem 0 }
table { width: 100%; border-collapse: separate; border-spacing: 0 }
th, td { height: auto; padding: 3px 1px; border: 0; background: none; text-align: center; white-space: nowrap }
thead th { color: var(--foreground); font-weight: 600 }
thead .part { color: var(--muted-foreground); font-size: .75rem; font-weight: 400 }
.morning { padding-inline-start: .5rem }
tbody th, .corner { position: sticky; inset-inline-start: 0; z-index: 1; max-width: 11rem; padding-inline: 1rem .75rem; overflow: hidden; background: var(--card); color: var(--foreground); font-weight: 600; text-align: start; text-overflow: ellipsis }

.cell { display: grid; place-items: center; place-content: center; width: 100%; min-width: 2.5rem; height: 2.5rem; border-radius: 6px; font-size: .8125rem; font-variant-numeric: tabular-nums }
.nothing { background: color-mix(in oklab, var(--muted) 60%, var(--card)); color: var(--muted-foreground) }
.hours-1 { background: color-mix(in oklab, var(--primary) 10%, var(--card)) }
.hours-2 { background: color-mix(in oklab, var(--primary) 26%, var(--card)) }
.hours-3 { background: color-mix(in oklab, var(--primary) 46%, var(--card)) }
.hours-4 { background: var(--primary); color: var(--primary-foreground) }
button[aria-pressed=true] { box-shadow: inset 0 0 0 2px var(--foreground), inset 0 0 0 4px var(--card); font-weight: 700 }
.booked .cell { background: #2c7a4b; color: #fff }
.booked button::before { content: "+"; position: absolute; inset-block-start: -1px; font-size: .6875rem }
.booked button { position: relative }
.away { background: repeating-linear-gradient(135deg, var(--border) 0 2px, transparent 2px 7px) }
