@import "stet/look";

@palette { color: #1f5f8b; gray: warm }

:root { --radius: 10px; --font-size: 15px; --font-heading: Charter, "Bitstream Charter", Georgia, serif }

.porch { padding-block-start: 10vh }
.porch-brand { display: flex; gap: .5rem; align-items: center; justify-content: center; font: 700 1.75rem var(--font-heading); color: var(--primary-text) }
.porch-brand svg { width: 2rem; height: 2rem }
.own-name { max-width: 14rem; overflow: hidden; text-overflow: ellipsis }
@media (width < 68rem) { nav ~ .row .own-name { display: none } }
.refusal { display: grid; gap: 1.5rem; justify-items: center; padding: 15vh 1rem; text-align: center }
.list form.row { align-items: end }
.short-form { max-width: 28rem }
.card p, .card .list, .alert p { margin-block: 0 }
hgroup, p, .list { overflow-wrap: anywhere }
.card hgroup { gap: .125rem }
.card hgroup p { margin-block-start: .125rem }
.card h3 { font-size: 1.0625rem }
main > section { border-block-start: 1px solid var(--border); padding-block-start: 1.25rem }
.typed { white-space: pre-line; overflow-wrap: anywhere }
.cards { display: grid; grid-template-columns: repeat(auto-fill, minmax(min(20rem, 100%), 1fr)); gap: 1rem }
.cards > .card { display: flex; flex-direction: column; overflow-wrap: anywhere }
.cards > .card > footer { margin-block-start: auto }
.columns { --gap: 2.5rem; --column-width: 20rem; align-items: start }

.sign-in { width: 100%; max-width: 24rem; margin-inline: auto }
.sign-in button { width: 100% }
.signed-out { visibility: hidden }
.sign-in-again { width: 26rem; border: 0; background: none; box-shadow: none }
.sign-in-again[open] { display: grid; gap: 1rem }
.sign-in-again > .row { order: -1 }
.sign-in-again::backdrop { background: var(--background) }
fieldset[name=code] { display: contents }
