@import "stet/look";

/* The build works out the page's colors from this one. `stet doc PAGE-PARTS.look` has the other settings, and the classes. */
@palette { color: #2447c9 }

:root { --gallery: light-dark(#111b3d, #1b2650) }

.sign-in { width: 100%; max-width: 24rem; margin-inline: auto }
.signed-out { visibility: hidden }
.sign-in-again { width: 26rem; border: 0; background: none; box-shadow: none }
.sign-in-again[open] { display: grid; gap: 1rem }
.sign-in-again > .row { order: -1 }
.sign-in-again::backdrop { background: var(--background) }

.account-link { display: flex; align-items: center; gap: .5rem; color: inherit; text-decoration: none }
.short-form { max-width: 30rem }
main.flow > section { margin-top: 2rem; padding-top: 0; border-top: 0 }
main section > :is(header, h2) { min-height: 2.25rem; align-content: center }
p.alert { max-width: none }
a.row-link { color: var(--primary-text); font-weight: 600 }

/* A match's heading and form */
h1 .badge { margin-inline-start: .75rem; vertical-align: middle; letter-spacing: 0 }
h1, h2, h3 { overflow-wrap: anywhere }
.back-link { display: inline-flex; align-items: center; gap: .15rem; width: fit-content; color: var(--muted-foreground); text-decoration: none }
.back-link + * { margin-top: .5rem }
.facts { display: flex; flex-wrap: wrap; gap: .25rem 1.1rem; color: var(--muted-foreground) }
.facts > span { display: inline-flex; align-items: center; gap: .3rem }
.briefing { max-width: 48rem; padding-inline-start: .9rem; border-inline-start: 3px solid var(--border); white-space: pre-line; overflow-wrap: anywhere }
.match-form { max-width: 48rem }
.field-grid { display: grid; grid-template-columns: repeat(auto-fill, minmax(9.5rem, 1fr)); gap: 1rem; margin: 0; padding: 0; border: 0 }

/* Events */
.clock { font-variant-numeric: tabular-nums; font-weight: 600 }
.shirt { display: inline-grid; place-items: center; min-width: 1.75rem; height: 1.5rem; border-radius: .35rem .35rem .6rem .6rem; background: var(--secondary); font-size: .85em; font-weight: 700; font-variant-numeric: tabular-nums }

/* Logging */
.workbench { display: grid; gap: 2rem; margin-top: 1.25rem; align-items: start; grid-template-columns: minmax(0, 1fr) }
@media (min-width: 56rem) { .workbench { grid-template-columns: minmax(0, 1fr) minmax(0, 1fr) } }
.workbench:focus { outline: none }
.stack > .workbench { margin-top: 0 }
.workbench h2 { font-size: 1.1rem }
.kinds { display: grid; grid-template-columns: repeat(auto-fill, minmax(7.5rem, 1fr)); gap: .5rem }
@media (max-width: 40rem) { .kinds { grid-template-columns: repeat(3, 1fr) } }
.kinds button { justify-content: space-between; min-height: 2.75rem; padding-inline: .6rem }
.kinds button[aria-pressed=true] { background: var(--primary); border-color: var(--primary); color: var(--primary-foreground) }
.pad-fields { display: grid; grid-template-columns: 3fr 2fr auto; gap: .75rem; align-items: start }
.pad-fields input { width: 100%; height: 3rem; font-size: 1.35rem; font-weight: 600; font-variant-numeric: tabular-nums }
.pad-fields button { height: 3rem; margin-top: 1.65rem; padding-inline: 1.25rem }
.kinds button[aria-pressed=true] kbd { color: inherit }
.pad-fields input::placeholder { font-weight: 400 }

/* The warning about unsaved events stays in view. It's at the top, since an outage's notice covers the bottom. */
.unsaved { position: sticky; top: 0; z-index: 30; display: grid; max-height: 40dvh; overflow-y: auto }
.unsaved .alert { display: flex; flex-wrap: wrap; align-items: center; justify-content: center; gap: .5rem 1.5rem; border-bottom: 1px solid var(--destructive); border-radius: 0; overflow-wrap: anywhere }
.unsaved .alert > :first-child { flex: 1 1 18rem; max-width: 58rem }
.unsaved p { max-width: none; margin: 0 }
dialog .unsaved { position: static; max-height: none }

/* The stopwatch looks like a broadcast's clock, in light and dark alike. */
.stopwatch { display: flex; align-items: center; gap: .25rem; padding: .6rem .9rem; border-radius: calc(var(--radius) * 1.5); background: var(--gallery); color: white }
.stopwatch input { width: 6.5ch; height: auto; padding: 0 .3rem; border-color: transparent; background: none; box-shadow: none; color: inherit; font-size: 2.1rem; font-weight: 700; font-variant-numeric: tabular-nums }
.stopwatch input:hover:not([readonly]) { border-color: #ffffff55 }
.stopwatch.running input { color: #8ff0b4 }
.stopwatch button { background: #ffffff1f; color: inherit }
.stopwatch button.ghost { background: none }
.stopwatch button:hover { background: #ffffff38 }

.pasted { min-height: 10rem; max-height: 40dvh; font-family: var(--font-mono, monospace) }
.problems { margin: 0; padding: 0; list-style: none; overflow-wrap: anywhere }

.steps { display: grid; grid-template-columns: repeat(auto-fit, minmax(14rem, 1fr)); gap: 1rem; margin-block: 1.5rem; padding: 0; list-style: none }
.steps li { display: grid; gap: .35rem; align-content: start; margin: 0; padding: 1.25rem; border-radius: calc(var(--radius) * 1.5); background: var(--muted); color: var(--muted-foreground) }
.steps svg { width: 1.6rem; height: 1.6rem; color: var(--primary-text) }
.steps strong { color: var(--foreground); font-size: 1.05rem }

/* Marks. Each outcome sets the colors for whatever is drawn inside it. */
.correct { --mark: light-dark(#16945a, #45cf8c); --ink: var(--success); --tint: var(--success-soft) }
.wrong_player { --mark: light-dark(#e09400, #f5b63d); --ink: var(--warning); --tint: var(--warning-soft) }
.missed { --mark: light-dark(#e0393e, #ff7a7e); --ink: var(--destructive); --tint: var(--destructive-soft) }
.extra { --mark: light-dark(#8b55e6, #b794ff); --ink: light-dark(#6a33c4, #c9b0ff); --tint: light-dark(#f2ebff, #2e2147) }
.excused { --mark: light-dark(#7c8aa5, #9aa8c4); --ink: light-dark(#4a5872, #c3cbe0); --tint: light-dark(#eef1f6, #272e3f) }
.outcome, .wrong_player > .shirt { background: var(--tint); color: var(--ink) }
.time-and-shirt { display: inline-flex; align-items: center; gap: .4rem }
.time-and-shirt .clock { min-width: 5ch }
.tally-bar { display: flex; gap: 2px; height: .5rem; min-width: 5rem; overflow: hidden; border-radius: .25rem }
.tally-bar > span { flex-basis: 0; min-width: 2px; background: var(--mark) }
.byline { display: grid; gap: .15rem }
@media (min-width: 56rem) { .byline { text-align: end } }

.scoreboard { display: grid; grid-template-columns: auto 1fr; gap: 1rem 3rem; align-items: center; padding: 1.25rem 1.5rem; border-radius: calc(var(--radius) * 1.5); background: var(--gallery); color: white; color-scheme: dark; print-color-adjust: exact }
.scoreboard .tally-bar { grid-column: 1 / -1 }
.score { display: grid; margin: 0 }
.score strong { font-size: 3rem; line-height: 1.05; letter-spacing: -.02em }
.score span, .scoreboard dt { color: #c3cbe8; font-weight: 400 }
.scoreboard dl { display: grid; grid-template-columns: repeat(auto-fit, minmax(7rem, 1fr)); gap: .75rem 1rem; margin: 0 }
.scoreboard dl > div { display: block; padding-inline-start: .75rem; border-inline-start: 3px solid var(--mark, #ffffff40) }
.scoreboard dd { margin: 0; color: inherit; font-size: 1.6rem; font-weight: 700; line-height: 1.25; white-space: nowrap }
@media (max-width: 40rem) { .scoreboard { grid-template-columns: 1fr } }

.main-and-side { display: grid; gap: 2.5rem; margin-top: 2rem; align-items: start; grid-template-columns: minmax(0, 1fr) }
@media (min-width: 64rem) { .main-and-side { grid-template-columns: minmax(0, 1fr) 19rem } }
.kind-bars { display: grid; gap: .7rem; padding: 0; list-style: none }
.kind-bars li { display: grid; grid-template-columns: 5.5rem 1fr 2.6rem; gap: .5rem; align-items: center; margin: 0 }
.kind-bars li > :last-child { text-align: end; font-variant-numeric: tabular-nums }

/* Advice */
.advice { display: grid; gap: .75rem; padding: 0; list-style: none }
.advice > li { display: grid; gap: .4rem; margin: 0; padding: .8rem 1rem; border-radius: calc(var(--radius) * 1.5); background: var(--muted) }
.advice-text { max-width: none; white-space: pre-line; overflow-wrap: anywhere }
.advice:not(:has(li)) { margin: 0 }

/* With no advice, its panel is one line, and the bars by kind spread out under it. */
.no-advice { flex: 1; max-width: none; margin: 0 }
header:has(> .no-advice) > h2 { flex: none }
.main-and-side:has(.no-advice) { grid-template-columns: minmax(0, 1fr); gap: 1rem }
.main-and-side:has(.no-advice) .kind-bars { grid-template-columns: repeat(auto-fill, minmax(17rem, 1fr)); column-gap: 2.5rem }

/* Appeals */
.picked-lines { display: grid; gap: .35rem; max-height: 30dvh; overflow-y: auto; padding: 0; list-style: none }
.picked-lines li { margin: 0 }
.appeals small { display: block; font-weight: 400 }
.appeal-text { min-width: 9rem; margin: 0; white-space: pre-line; overflow-wrap: anywhere }
.listed-appeals { display: grid; gap: .5rem; max-height: 45dvh; overflow-y: auto; padding: 0; list-style: none }
.listed-appeals li { display: grid; gap: .25rem; margin: 0; padding: .6rem .8rem; border-radius: var(--radius); background: var(--muted); overflow-wrap: anywhere }

.score-bar { display: inline-flex; align-items: center; gap: .6rem; font-variant-numeric: tabular-nums }
.score-bar strong { min-width: 2.4rem; text-align: end }
.score-bar .tally-bar { width: 9rem }

/* Hardest events is tighter on a tablet, so that "Uphold all" stays in view. */
@media (48rem < width < 64rem) {
  .hardest :is(th, td) { padding-inline: .3rem }
  .hardest thead th, .hardest thead th * { white-space: normal }
  .hardest thead button { text-align: end }
  .hardest .score-bar .tally-bar { width: 5rem }
}

/* Lists of matches. A link with the class `cover` makes its whole row clickable. */
.match-cards { display: grid; gap: .75rem; padding: 0; list-style: none }
.match-card { position: relative; display: flex; flex-wrap: wrap; align-items: center; gap: .75rem 1.5rem; margin: 0; padding: 1rem 1.25rem }
.match-card:hover { border-color: var(--ring) }
.match-card > :first-child { display: grid; flex: 1 1 18rem; gap: .3rem; min-width: 0 }
.match-card h3 { display: flex; flex-wrap: wrap; align-items: center; gap: .25rem .6rem; font-size: 1.05rem }
.match-card .button { pointer-events: none }
.match-card .tally-bar { position: relative }
.cover { color: inherit; font-weight: 600; text-decoration: none }
.cover::after { content: ""; position: absolute; inset: 0 }
.queues { display: grid; gap: 2rem; grid-template-columns: minmax(0, 1fr) }
.waiting > li { position: relative; flex-wrap: nowrap }
.waiting small { white-space: normal }
.waiting time { white-space: nowrap }
.waiting > li:hover .cover { text-decoration: underline }
.counts { display: flex; gap: 1.25rem; margin: 0 }
.counts > div { display: flex; flex-direction: column-reverse; align-items: center; gap: 0 }
.counts dt { color: var(--muted-foreground); font-size: .8rem; font-weight: 400 }
.counts dd { margin: 0; font-size: 1.2rem; font-weight: 700 }

/* A trainee's scores, as a column for each match */
.trend { display: flex; gap: .5rem; padding: 0 0 .5rem; overflow-x: auto; list-style: none }
.trend li { position: relative; display: grid; flex: 1 0 7rem; max-width: 14rem; gap: .35rem; justify-items: center; align-content: start; margin: 0; padding: .5rem; border-radius: var(--radius); text-align: center }
.trend li:hover { background: var(--muted) }
.trend strong { font-size: 1.15rem }
.trend .tally-bar { flex-direction: column-reverse; width: 3.25rem; min-width: 0; height: 12rem; border-radius: .4rem }
.trend a { font-size: .85rem; font-weight: 500; line-height: 1.3; overflow-wrap: anywhere }

.people > li { align-items: center; column-gap: .75rem }
.people .badge { margin-inline-start: .5rem }
