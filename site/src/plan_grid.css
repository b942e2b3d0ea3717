.scroller { position: relative; overflow-x: auto; padding: .75rem .75rem .75rem 0 }
table { width: 100%; border-collapse: separate; border-spacing: 0 }
th, td { height: auto; padding: 3px 1px; border: 0; background: none; text-align: center; white-space: nowrap }
thead th { color: var(--foreground); font-weight: 600 }
thead .part { color: var(--muted-foreground); font-size: .75rem; font-weight: 400 }
.morning { padding-inline-start: .5rem }
tbody th, .corner { position: sticky; inset-inline-start: 0; z-index: 1; max-width: 11rem; padding-inline: 1rem .75rem; overflow: hidden; background: var(--card); color: var(--foreground); font-weight: 600; text-align: start; text-overflow: ellipsis }

.cell { position: relative; display: grid; place-items: center; place-content: center; width: 100%; min-width: 2.5rem; height: 2.5rem; border-radius: 6px; font-size: .8125rem; font-variant-numeric: tabular-nums }
.nothing { background: color-mix(in oklab, var(--muted) 60%, var(--card)); color: var(--muted-foreground) }
.hours-1 { background: light-dark(color-mix(in oklab, var(--primary) 10%, var(--card)), color-mix(in oklab, var(--primary) 25%, var(--card))) }
.hours-2 { background: light-dark(color-mix(in oklab, var(--primary) 26%, var(--card)), color-mix(in oklab, var(--primary) 45%, var(--card))) }
.hours-3 { background: light-dark(color-mix(in oklab, var(--primary) 46%, var(--card)), color-mix(in oklab, var(--primary) 70%, var(--card))) }
.hours-4 { background: var(--primary); color: var(--primary-foreground) }
button[aria-pressed=true] { box-shadow: inset 0 0 0 2px var(--foreground), inset 0 0 0 4px var(--card); font-weight: 700 }
.booked .cell, .swatch.booked { background: #2c7a4b; color: #fff }
.booked button { display: flex; gap: 0; font-size: .75rem }
.booked button::before { content: "+" }
.away { background: repeating-linear-gradient(135deg, var(--border) 0 2px, transparent 2px 7px) }
/* The icon takes its size from the font's. */
.urgent-mark { position: absolute; inset-block-start: -6px; inset-inline-end: -1px; display: grid; padding: 2px; border-radius: 50%; background: #b3261e; color: #fff; font-size: .65rem; box-shadow: 0 0 0 1.5px var(--card) }
.figures { line-height: 1 }

.legend { position: sticky; inset-inline-start: 0; --gap: .25rem 1rem; padding: .5rem 1rem 0; font-size: .8125rem }
.swatch { display: inline-block; width: .875rem; height: .875rem; margin-inline-end: .375rem; border-radius: 3px; vertical-align: -2px }
.swatch.away { outline: 1px solid var(--border) }
