.reminders:not(:has(a)) { display: none }
a { padding: .375rem .75rem; border-radius: 1rem; background: color-mix(in oklab, #e0a020 22%, var(--background)); color: var(--foreground); font-weight: 500; text-decoration: none }
a:hover { text-decoration: underline }
a::after { content: " →" / "" }
