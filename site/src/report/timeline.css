.legend { display: flex; flex-wrap: wrap; gap: .25rem 1rem; margin: 0 .5rem 0 0; padding: 0; list-style: none; color: var(--muted-foreground); font-size: .9em }
.legend li { display: flex; align-items: center; gap: .35rem; margin: 0 }
.legend li::before { content: ""; width: .8rem; height: .8rem; border: 1.5px solid var(--mark); border-radius: .25rem; background: var(--tint) }

/* The outcomes differ in more than color: a miss is dashed, an extra is solid, and an excused line is dotted. */
.legend .missed::before { border-style: dashed }
.legend .extra::before { background: var(--ink) }
.legend .excused::before { border-style: dotted }
.marker.excused rect, .pair.excused { stroke-dasharray: 1.5 2 }
.marker.missed rect { stroke-dasharray: 4 2.5 }
.marker.extra rect { fill: var(--ink) }
.marker.extra text { fill: var(--background) }
.pair.wrong_player { stroke-dasharray: 3 3 }

.timelines { overflow-x: auto; border: 1px solid var(--border); border-radius: calc(var(--radius) * 1.5) }
.stave { display: grid; grid-template-columns: 6.25rem 1fr; min-width: 50rem; padding: .75rem 1.5rem .5rem 0; break-inside: avoid }
.stave + .stave { border-top: 1px solid var(--border) }
.stave > svg { display: block; width: 100%; overflow: visible }
.lane-names { position: relative; color: var(--muted-foreground); font-size: .85em }
.lane-names span { position: absolute; inset-inline: .9rem .6rem; translate: 0 -50%; overflow: hidden; text-overflow: ellipsis; white-space: nowrap }

.tick { stroke: var(--border) }
.tick-label { fill: var(--muted-foreground); font-size: 11px; text-anchor: middle }
.rail { stroke: var(--input); stroke-width: 1.5; stroke-linecap: round }
.pair { stroke: var(--mark); stroke-width: 2 }
.stem { fill: var(--mark); stroke: var(--mark) }
.marker { overflow: visible; cursor: default }
.marker rect { fill: var(--tint); stroke: var(--mark); stroke-width: 1.5 }
.marker text { fill: var(--ink); text-anchor: middle }
.code { font-size: 9px; font-weight: 600; letter-spacing: .04em }
.number { font-size: 13px; font-weight: 700 }
.flag { overflow: visible; fill: var(--primary); cursor: default }
.flag .band { opacity: .1 }
.flag text { fill: var(--primary-foreground); font-size: 10px; font-weight: 600; text-anchor: middle }
.codes { display: flex; flex-wrap: wrap; gap: .15rem 1rem; max-width: none; color: var(--muted-foreground); font-size: .85em }
