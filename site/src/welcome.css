.welcome { display: grid; min-height: 100dvh; grid-template-columns: repeat(auto-fit, minmax(min(100%, 24rem), 1fr)) }
.pitch { display: grid; gap: 1rem; align-content: center; padding: clamp(1.5rem, 6vw, 5rem); background: var(--gallery); color: white; color-scheme: dark }
.pitch > :is(h1, p) { margin: 0 }
.pitch > :global(svg:first-child) { width: 2.5rem; height: 2.5rem }
.pitch h1 { color: inherit; font-size: clamp(1.9rem, 4vw, 2.9rem); line-height: 1.1 }
.pitch p { max-width: 30rem; color: #c3cbe8; font-size: 1.1rem }
.pitch > svg:last-child { width: 100%; max-width: 28rem; margin-top: 1rem }
path { fill: none; stroke: var(--mark); stroke-width: 2 }
.rails { stroke: #ffffff50 }
rect { fill: var(--gallery); stroke: var(--mark); stroke-width: 2 }
text { fill: var(--mark); font-size: 15px; font-weight: 700; text-anchor: middle }
.door { display: grid; place-items: center; padding: 1.5rem }
