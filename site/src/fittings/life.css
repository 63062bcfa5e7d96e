figure { margin-inline: 0 }
figcaption { color: var(--foreground) }
.plot { position: relative; height: 11rem; margin: 2.2rem 0.5rem 1.6rem 4.4rem }
.plot > * { position: absolute }
.plot small { color: var(--muted-foreground); white-space: nowrap }
svg { width: 100%; height: 100%; overflow: visible }

.level { inset-inline: -4.4rem 0; display: flex; align-items: center; translate: 0 -50% }
.level::after { position: absolute; inset-inline: 4.4rem 0; border-top: 1px solid var(--border); content: "" }
.year { top: calc(100% + 0.5rem); translate: -50% }
.dot { display: grid; translate: -50% -50% }

.today { inset-block: -1.5rem 0; translate: -50% }
.today::after { position: absolute; inset: 1.3rem auto 0 50%; border-left: 1px solid var(--foreground); content: "" }

polygon { fill: var(--sound); opacity: 0.16 }
polyline { fill: none; stroke: var(--foreground); stroke-width: 1.5; vector-effect: non-scaling-stroke }
polyline.projected { stroke: var(--tired); stroke-dasharray: 5 4; stroke-width: 2 }

.key span { width: 1.3rem }
.key .graded { height: 0; border-top: 1.5px solid var(--foreground) }
.key .projected { height: 0; border-top: 2px dashed var(--tired) }
.key .worth { background: var(--sound); opacity: 0.25 }
