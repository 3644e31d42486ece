section { scroll-margin-top: 4.5rem }
article { display: flex; flex-wrap: wrap-reverse; gap: 1rem 2.5rem; align-items: center }
article > .stack { flex: 1 1 22rem; --gap: .75rem }
h3 { font-size: 1.15rem }
mark { padding: .1em .3em; border-radius: .25rem; background: var(--warning-soft); color: var(--warning) }
.why { max-width: 42rem }

dl { display: grid; grid-template-columns: fit-content(30%) minmax(3rem, 16rem) minmax(9rem, 1fr); gap: .4rem .75rem; align-items: center }
dt, dd { margin: 0 }
dt { color: var(--foreground); font-weight: 600 }
.track { height: .75rem; overflow: hidden; border-radius: 2px; background: var(--secondary); print-color-adjust: exact }
.track div { height: 100%; background: var(--warning-mark) }
.share { color: var(--muted-foreground) }

figure { flex: 0 1 19rem; margin: 0 }
figcaption { display: flex; flex-wrap: wrap; justify-content: center; gap: 0 1rem; font-weight: 600 }
figcaption span::before { content: ""; display: inline-block; width: 1.25rem; margin-inline-end: .4rem; border-top: 3px solid; vertical-align: middle }
figcaption .worse::before { border-top-style: dashed }
.better { color: var(--primary-text) }
.worse { color: var(--muted-foreground) }

svg { width: 100%; fill: currentColor; font-size: 13px; font-weight: 600 }
line { stroke: currentColor; stroke-width: 2.5 }
.worse line { stroke-dasharray: 6 4 }
.post { stroke: var(--border) }
.caption { fill: var(--muted-foreground); font-weight: 400; text-anchor: middle }
