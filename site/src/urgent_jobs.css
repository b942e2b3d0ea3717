h2 { margin: 0; font-size: 1.0625rem }
li { flex-wrap: wrap }
li > div { flex: 1 1 14rem; overflow-wrap: anywhere }
.title { color: inherit; font-weight: 500; text-decoration: none }
.title:hover { text-decoration: underline }
.list .in-the-way { white-space: normal }
