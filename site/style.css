@import "stet/look";

/* The build works out the page's colors from this one. `stet doc PAGE-PARTS.look` has the other settings, and the classes. */
@palette { color: #2447c9 }

:root { --gallery: light-dark(#111b3d, #1b2650) }

.sign-in { width: 100%; max-width: 24rem; margin-inline: auto }
.signed-out { visibility: hidden }
.sign-in-again { width: 26rem; border: 0; background: none; box-shadow: none }
.sign-in-again[open] { display: grid; gap: 1rem }
.sign-in-again > .row { order: -1 }
.sign-in-again::backdrop { background: var(--background) }
fieldset[name=code] { display: contents }

.account-link { display: flex; align-items: center; gap: .5rem; color: inherit; text-decoration: none }
.short-form { max-width: 30rem }

/* A match's heading and form */
h1 .badge { margin-inline-start: .75rem; vertical-align: middle; letter-spacing: 0 }
h1, h2, h3 { overflow-wrap: anywhere }
.back-link { display: inline-flex; align-items: center; gap: .15rem; width: fit-content; color: var(--muted-foreground); text-decoration: none }
.back-link + * { margin-top: .5rem }
.facts { display: flex; flex-wrap: wrap; gap: .25rem 1.1rem; color: var(--muted-foreground) }
.facts > span { display: inline-flex; align-items: center; gap: .3rem }
.briefing { max-width: 48rem; padding-inline-start: .9rem; border-inline-start: 3px solid var(--border); white-space: pre-line; overflow-wrap: anywhere }
.match-form { max-width: 48rem }
.field-grid { display: grid; grid-template-columns: repeat(auto-fill, minmax(9.5rem, 1fr)); gap: 1rem; margin: 0; padding: 0; border: 0 }

/* Events */
.clock { font-variant-numeric: tabular-nums; font-weight: 600 }
.shirt { display: inline-grid; place-items: center; min-width: 1.75rem; height: 1.5rem; border-radius: .35rem .35rem .6rem .6rem; background: var(--secondary); font-size: .85em; font-weight: 700; font-variant-numeric: tabular-nums }

/* Logging */
.workbench { display: grid; gap: 2rem; align-items: start; grid-template-columns: minmax(0, 1fr) }
@media (min-width: 56rem) { .workbench { grid-template-columns: minmax(0, 1fr) minmax(0, 1fr) } }
.workbench h2 { font-size: 1.1rem }
.kinds { display: grid; grid-template-columns: repeat(auto-fill, minmax(7.5rem, 1fr)); gap: .5rem }
.kinds button { justify-content: space-between; min-height: 2.75rem; padding-inline: .6rem }
.kinds button[aria-pressed=true] { background: var(--primary); border-color: var(--primary); color: var(--primary-foreground) }
.pad-fields { display: grid; grid-template-columns: 3fr 2fr auto; gap: .75rem; align-items: start }
.pad-fields input { width: 100%; height: 3rem; font-size: 1.35rem; font-weight: 600; font-variant-numeric: tabular-nums }
.pad-fields button { height: 3rem; margin-top: 1.65rem; padding-inline: 1.25rem }
.kinds button[aria-pressed=true] kbd { color: inherit }
.pad-fields input::placeholder { font-weight: 400 }

/* The stopwatch looks like a broadcast's clock, in light and dark alike. */
.stopwatch { display: flex; align-items: center; gap: .25rem; padding: .6rem .9rem; border-radius: calc(var(--radius) * 1.5); background: var(--gallery); color: white }
.stopwatch input { width: 6.5ch; height: auto; padding: 0 .3rem; border-color: transparent; background: none; box-shadow: none; color: inherit; font-size: 2.1rem; font-weight: 700; font-variant-numeric: tabular-nums }
.stopwatch input:hover:not([readonly]) { border-color: #ffffff55 }
.stopwatch.running input { color: #8ff0b4 }
.stopwatch button { background: #ffffff1f; color: inherit }
.stopwatch button.ghost { background: none }
.stopwatch button:hover { background: #ffffff38 }

.pasted { min-height: 10rem; max-height: 40dvh; font-family: var(--font-mono, monospace) }
.problems { margin: 0; padding: 0; list-style: none; overflow-wrap: anywhere }

.steps { display: grid; grid-template-columns: repeat(auto-fit, minmax(14rem, 1fr)); gap: 1rem; padding: 0; list-style: none }
.steps li { display: grid; gap: .35rem; align-content: start; margin: 0; padding: 1.25rem; border-radius: calc(var(--radius) * 1.5); background: var(--muted); color: var(--muted-foreground) }
.steps svg { width: 1.6rem; height: 1.6rem; color: var(--primary-text) }
.steps strong { color: var(--foreground); font-size: 1.05rem }
