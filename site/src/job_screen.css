.wide { --gap: .5rem }
h2:not(:first-child) { margin-block-start: 1.25rem }
.card { --gap: 1rem }
