.visit { display: grid; grid-template-columns: 17rem minmax(0, 1fr); gap: 1rem 2.5rem; align-items: start }
.dropped .number { color: var(--muted-foreground); text-decoration: line-through }

@media (width < 48rem) {
  .visit { grid-template-columns: minmax(0, 1fr) }
}
