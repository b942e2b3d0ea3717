.visit { display: grid; grid-template-columns: 17rem minmax(0, 1fr); gap: 1rem 2.5rem; align-items: start }
.dropped .number { color: var(--muted-foreground); text-decoration: line-through }
.call-off { align-self: start; justify-self: start }
li { flex-wrap: wrap; align-items: baseline }
.marks { display: flex; gap: .25rem; justify-content: end; min-width: 8.5rem }
.marks.begun { min-width: min(19.5rem, 100%) }

@media (width < 48rem) {
  .visit { grid-template-columns: minmax(0, 1fr) }
  .marks { flex-basis: 100% }
}
