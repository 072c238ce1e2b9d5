@import "stet/look";

/* The build works out the page's colors from this one, which is the green of Nigeria's flag. */
@palette { color: #0b6b3a; gray: warm }

:root {
  /* Many members are elders, reading on a phone. */
  --font-size: 0.9375rem;
  --font-heading: "Iowan Old Style", "Palatino Linotype", Palatino, Georgia, serif;
  --ink-green: #0d4429;

  /* Green is money that's been explained, and amber stripes are money that hasn't. */
  --explained: light-dark(#177a47, #3fae74);
  --unexplained: repeating-linear-gradient(135deg,
    light-dark(#f3c35b, #a97a1c) 0 5px, light-dark(#fbe3a9, #75560f) 5px 10px);
}

/* Each section ends with its own rules for other widths, and for paper. */

/* The frame */
h1 { font-size: 1.9rem; overflow-wrap: anywhere }
h2 { font-size: 1.2rem }
hgroup p { overflow-wrap: anywhere }
.me { color: inherit; text-decoration: none; flex-wrap: nowrap }
.me small { display: block; color: var(--muted-foreground) }
.refusal { max-width: 36rem; margin-inline: auto; padding: 2rem 1rem }
.alert { max-width: none; overflow-wrap: anywhere }

@media (width < 36rem) {
  /* Seven equal shares are too narrow for "Remittances", so each item gets room by its length. */
  .shell nav:has(> :nth-child(7)) > a { font-size: 0.625rem; flex: auto }
}

/* Forms */
form.entry { max-width: 40rem; --column-width: 12rem }
form.entry .columns { gap: 1rem }

/* It may end in someone's words (see catalogs/en.json), and a block keeps those from steering the buttons. */
.field-error:has(button) > :first-child { display: block }

/* The large totals at the top of a screen */
.stats { padding-block-end: 0.75rem }
.stats dd { font-family: var(--font-sans) }
.stats .explained dd:first-of-type { color: var(--explained) }
.stats .unexplained dd:first-of-type { color: light-dark(#96600a, #f0bd55) }

@media screen and (width >= 36rem) {
  /* Equal columns can be narrower than a large amount, which then runs into the next. */
  .stats { display: flex; flex-wrap: wrap }
  .stats > div { flex: 1 1 10rem; min-width: min-content }
}

@media (width < 36rem) {
  /* Naira amounts are too long to sit side by side, so each figure gets a line. */
  .stats { grid-template-columns: 1fr; gap: 0.5rem }
  .stats > div { display: grid; grid-template-columns: 1fr auto; align-items: baseline; gap: 0 }
  .stats dd { grid-column: 2; text-align: end }
  .stats dd:first-of-type { font-size: 1.4rem }
}

/* Amounts, and the bars that show how much is explained */
.pair > small { display: block; color: var(--muted-foreground) }
.figure { text-align: end; font-variant-numeric: tabular-nums; white-space: nowrap }
.list .figure { min-width: 6.5rem }
.bar { min-width: 7rem; height: 0.75rem; border-radius: 0.25rem; overflow: hidden; background: var(--unexplained) }
.bar > div { height: 100%; background: var(--explained) }
.list .bar { width: 100%; margin-block-start: 0.4rem }
.bar, .swatch { print-color-adjust: exact }

/* The categories' colors */
.category-materials { --category: #2f8f5b }
.category-labor { --category: #3b76b8 }
.category-transport { --category: #b8552f }
.category-equipment { --category: #8460b5 }
.category-fees { --category: #2aa3a8 }
.category-other { --category: #8a8378 }
.swatch { display: inline-block; width: 0.8em; height: 0.8em; margin-inline-end: 0.6em; border-radius: 0.2em; background: var(--category) }

/* Tables. Words give way, so that no figure is pushed out of view. */
td .figure { text-align: inherit }
.data-table td.wrap { min-width: 0; overflow-wrap: anywhere }
.data-table td.category { white-space: normal }
.data-table .bar { min-width: 4rem }

@media screen and (width <= 48rem) {
  /* A phone's cards have no category. The table's own `wide-only` would take it off a tablet's too. */
  .data-table td.category { display: none }
}

/* Tables of money. `in-pane` is a class of Stet's data table, which turns the rows into cards
   whenever the table itself is narrow, as it is beside the side bar, and not just on a phone. */
@media (width > 48rem) {
  /* Cards come with a phone's lettering, which a tablet doesn't need. */
  .in-pane td { font-size: inherit }
  .in-pane td::before { font-size: 0.93em }
}

@media (width > 70rem) {
  /* Without this, a long description makes the short columns wrap, even where there's room. */
  .in-pane td.wrap { max-width: 18rem }
}

/* A statement's tables. One with no pages comes with fixed columns, which are too wide for a phone. */
.whole-table table { table-layout: auto; min-width: 0 !important }
.whole-table .late { display: flex; width: fit-content }

@media (width < 36rem) {
  .whole-table :is(th, td):not(:first-child) { padding-inline-start: 0 }
}

/* Expenses */
.expense-card { display: grid; gap: 0.75rem }
.expense-card > * { margin: 0 }
.expense-card > header, .expense-card > footer { display: flex; justify-content: space-between; gap: 0.5rem 1rem }
.expense-card > footer { align-items: center; flex-wrap: wrap }
.expense-card h3 { margin: 0; font: 600 1.1rem var(--font-sans); overflow-wrap: anywhere }
.expense-card h3 a { color: inherit; text-decoration: none }
.expense-card h3 a:hover { text-decoration: underline }
.expense-card .amount { font-size: 1.25rem; font-weight: 600 }
.byline, .accepted-by { overflow-wrap: anywhere }
.alert > .late { align-self: start; flex: none }
button.accept:enabled { background: var(--primary); color: var(--primary-foreground) }
.receipt { min-height: 6rem; border: 1px solid var(--border); border-radius: var(--radius); background: var(--muted) }
.receipt img { max-height: 32rem; object-fit: contain }

@media (width < 36rem) {
  .expense-card > header { flex-direction: column; align-items: start }
  .expense-card .figure { text-align: start }
}

/* The history */
.history li { align-items: start }
.history p { overflow-wrap: anywhere }
.history .detail { display: block; overflow-wrap: anywhere }
.history a { color: inherit; text-decoration-color: var(--border) }
.history a:hover { color: var(--primary-text) }
.history .kept-receipt { display: flex; align-items: center; gap: 0.4em; width: fit-content; margin-block: 0.25rem; color: var(--primary-text); text-decoration-color: currentColor }
.history q { display: block; font-style: italic; overflow-wrap: anywhere }

/* Statements */
.reopened q { display: block; font-style: italic; overflow-wrap: anywhere }

@media print {
  .shell:has(.statement) > header, .statement button { display: none }
  #totals { grid-template-columns: 1fr 1fr }
}

/* Signing in */
.front-door { display: grid; grid-template-columns: 1fr 1fr; align-items: center; min-height: 100dvh }
.pitch { align-self: stretch; display: grid; align-content: center; gap: 1rem; padding: clamp(1.5rem, 6vw, 6rem); background: var(--ink-green); color: white }
.pitch h1 { font-size: clamp(2rem, 5vw, 3.75rem); line-height: 1.05; color: inherit }
.pitch p { max-width: 28rem; font-size: 1.15rem; opacity: 0.85 }
.sign-in { width: 100%; max-width: 24rem; margin-inline: auto }
.signed-out { visibility: hidden }
.sign-in-again { width: 26rem; border: 0; background: none; box-shadow: none }
.sign-in-again[open] { display: grid; gap: 1rem }
.sign-in-again > .row { order: -1 }
.sign-in-again::backdrop { background: var(--background) }

@media (width < 50rem) {
  .front-door { grid-template-columns: 1fr; align-content: start; gap: 1.5rem }
  .front-door .sign-in { width: calc(100% - 2rem) }
}
