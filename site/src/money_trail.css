.trail { display: grid; grid-template-columns: auto minmax(0, 1fr); gap: 3px 0.75rem; align-items: center }
.trail > span { color: var(--muted-foreground); font-size: 0.85rem }

.lane { position: relative; height: 3.5rem; overflow: hidden; print-color-adjust: exact }
.lane > * { position: absolute; inset-block: 0; display: grid; place-content: center; text-align: center; white-space: nowrap; container-type: inline-size }
.lane > a { text-decoration: none }
.lane > a::after { content: ""; position: absolute; inset: 0; border-inline-end: 1px solid var(--card) }
.lane > a:hover { filter: brightness(1.15) }

.sent { border-radius: var(--radius) var(--radius) 0 0 }
.sent > a { background: var(--ink-green); color: white }
.sent > a:nth-child(even) { background: color-mix(in srgb, var(--ink-green), white 12%) }
.sent small { color: inherit; opacity: 0.85 }

.spent { border-radius: 0 0 var(--radius) var(--radius) }
.spent > a { min-width: 1px; background: var(--category) }
.gap { right: 0; background: var(--unexplained) }
.gap b { padding: 0.1rem 0.5rem; border-radius: 1rem; background: var(--card); font-size: 0.8rem }

@container (width < 4px) { .lane > a::after { display: none } }
@container (width < 6.5rem) { .gap b { display: none } }
@container (width < 4.75rem) { .sent small { display: none } }
@container (width < 2.75rem) { .sent b { display: none } }
