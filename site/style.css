@import "stet/look";

/* The build works out the page's colors from this one. `stet doc PAGE-PARTS.look` has the other settings, and the classes. */
@palette { color: #0b6b3a; gray: warm }

.sign-in { width: 100%; max-width: 24rem; margin-inline: auto }
.signed-out { visibility: hidden }
.sign-in-again { width: 26rem; border: 0; background: none; box-shadow: none }
.sign-in-again[open] { display: grid; gap: 1rem }
.sign-in-again > .row { order: -1 }
.sign-in-again::backdrop { background: var(--background) }
fieldset[name=code] { display: contents }

.me { color: inherit; text-decoration: none; flex-wrap: nowrap }
.me small { display: block; color: var(--muted-foreground) }
form.entry { max-width: 40rem; --column-width: 12rem }

.expense-card > header { display: flex; justify-content: space-between; align-items: baseline; gap: 1rem }
.expense-card h3 { margin: 0; font-size: 1.1rem; overflow-wrap: anywhere }
.expense-card .amount { font-size: 1.25rem; font-weight: 600; white-space: nowrap }

/* Green is money that's been explained, and amber stripes are money that hasn't. */
:root {
  --ink-green: #0d4429;
  --explained: light-dark(#177a47, #3fae74);
  --unexplained: repeating-linear-gradient(135deg,
    light-dark(#f3c35b, #a97a1c) 0 5px, light-dark(#fbe3a9, #75560f) 5px 10px);
}

.bar { min-width: 7rem; height: 0.75rem; border-radius: 0.25rem; overflow: hidden; background: var(--unexplained) }
.bar > div { height: 100%; background: var(--explained) }
.pair > small { display: block; color: var(--muted-foreground) }
.figure { text-align: end; font-variant-numeric: tabular-nums; white-space: nowrap }
.tight { --gap: 0.35rem }

.category-materials { --category: #2f8f5b }
.category-labor { --category: #3b76b8 }
.category-transport { --category: #b8552f }
.category-equipment { --category: #8460b5 }
.category-fees { --category: #2aa3a8 }
.category-other { --category: #8a8378 }
.swatch { flex: none; width: 0.85rem; height: 0.85rem; border-radius: 0.2rem; background: var(--category) }

.front-door { display: grid; grid-template-columns: 1fr 1fr; align-items: center; min-height: 100dvh }
.pitch { align-self: stretch; display: grid; align-content: center; gap: 1rem; padding: clamp(1.5rem, 6vw, 6rem); background: var(--ink-green); color: white }
.pitch h1 { font-size: clamp(2rem, 5vw, 3.75rem); line-height: 1.05; color: inherit }
.pitch p { max-width: 28rem; font-size: 1.15rem; opacity: 0.85 }

@media (width < 50rem) {
  .front-door { grid-template-columns: 1fr; align-content: start; gap: 1.5rem }
  .front-door .sign-in { width: calc(100% - 2rem) }
}
