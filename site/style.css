@import "stet/look";

/* The build works out the page's colors from this one. `stet doc PAGE-PARTS.look` has the other settings, and the classes. */
@palette { color: #2447c9 }

.sign-in { width: 100%; max-width: 24rem; margin-inline: auto }
.signed-out { visibility: hidden }
.sign-in-again { width: 26rem; border: 0; background: none; box-shadow: none }
.sign-in-again[open] { display: grid; gap: 1rem }
.sign-in-again > .row { order: -1 }
.sign-in-again::backdrop { background: var(--background) }
fieldset[name=code] { display: contents }

.account-link { display: flex; align-items: center; gap: .5rem; color: inherit; text-decoration: none }
.short-form { max-width: 30rem }

/* A match's heading and form */
h1 .badge { margin-inline-start: .75rem; vertical-align: middle; letter-spacing: 0 }
h1, h2, h3 { overflow-wrap: anywhere }
.back-link { display: inline-flex; align-items: center; gap: .15rem; width: fit-content; color: var(--muted-foreground); text-decoration: none }
.back-link + * { margin-top: .5rem }
.facts { display: flex; flex-wrap: wrap; gap: .25rem 1.1rem; color: var(--muted-foreground) }
.facts > span { display: inline-flex; align-items: center; gap: .3rem }
.briefing { max-width: 48rem; padding-inline-start: .9rem; border-inline-start: 3px solid var(--border); white-space: pre-line; overflow-wrap: anywhere }
.match-form { max-width: 48rem }
.field-grid { display: grid; grid-template-columns: repeat(auto-fill, minmax(9.5rem, 1fr)); gap: 1rem; margin: 0; padding: 0; border: 0 }
