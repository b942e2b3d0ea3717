.job { flex: 1 1 10rem }
/* A list would keep this to one line, and cut off what it says about the key. */
.resident { white-space: normal }
.job a { color: inherit; font-weight: 500; text-decoration: none }
.job a:hover { text-decoration: underline }
.note { margin-block-start: .25rem; padding-inline-start: .5rem; border-inline-start: 2px solid #e0a020; font-style: italic }

.total { margin: 0; color: var(--muted-foreground) }
.total strong { color: var(--foreground); font: 700 1.5rem var(--font-heading) }
.time-bar { display: flex; gap: 2px; height: .625rem; margin-block-start: .375rem; overflow: hidden; border-radius: 1rem; background: var(--border) }
.time-bar span { background: var(--primary) }
