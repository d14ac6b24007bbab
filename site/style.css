@import "stet/look";

/* Indigo, the dye that Bengal was known for, on the gray of unbleached cotton. */
@palette { color: #34479b; gray: warm }

:root { --indigo: #222f6b; --short: light-dark(#8a1c13, #ffb4ab); --short-fill: light-dark(#fde0dc, #57201b) }
.shell > header { --background: var(--indigo); --muted-foreground: #c6cdec; background: var(--indigo) }
.shell > header :is(nav a[aria-current], nav a:hover, button:hover) { background: #ffffff1f }
.shell > header nav a[aria-current], .shell > header nav a[aria-current] svg { color: white }
.short-form { max-width: 28rem }
.one-row { display: grid; grid-template-columns: repeat(auto-fit, minmax(10rem, 1fr)); align-items: start; max-width: none }
@media (min-width: 48rem) { .one-row > button { margin-top: 1.6rem } }
.one-row > button { justify-self: stretch }
.stats dd { font-size: clamp(1.05rem, 2.2vw, 1.75rem); white-space: nowrap }

/* Signing in */
.entrance { display: grid; min-height: 100dvh; grid-template-columns: repeat(auto-fit, minmax(min(24rem, 100%), 1fr)) }
.entrance > section { display: grid; align-content: center; gap: 1.25rem; padding: clamp(1.5rem, 6vw, 5rem) }
.pitch {
  color: #eef0fb;
  background:
    repeating-linear-gradient(90deg, #ffffff0a 0 2px, transparent 2px 28px),
    repeating-linear-gradient(0deg, #ffffff0a 0 2px, transparent 2px 28px),
    var(--indigo);
}
.pitch p { max-width: 32rem }
.pitch .brand { display: flex; align-items: center; gap: .5rem; font-weight: 600; color: inherit }
.pitch .motto { font-size: clamp(1.4rem, 3vw, 2.25rem); font-weight: 600; line-height: 1.2 }
.sign-in { width: 100%; max-width: 24rem; margin-inline: auto }
.signed-out { visibility: hidden }
.sign-in-again { width: 26rem; border: 0; background: none; box-shadow: none }
.sign-in-again[open] { display: grid; gap: 1rem }
.sign-in-again > .row { order: -1 }
.sign-in-again::backdrop { background: var(--background) }

/* A month's list */
.new-worker { display: grid; grid-template-columns: repeat(auto-fit, minmax(8rem, 1fr)); align-items: start; max-width: none }
.new-worker > button { margin-top: 1.6rem; justify-self: stretch }
@media (min-width: 60rem) { .new-worker { grid-template-columns: 3fr 5fr 4fr 2fr 3fr auto } }
dialog.import { width: 44rem }
.import footer > :first-child { margin-inline-end: auto }
.import textarea { min-height: 12rem; max-height: 45dvh; font-family: ui-monospace, monospace; white-space: pre }

/* The desk */
.desk { display: grid; gap: 2rem; align-items: start; grid-template-columns: minmax(0, 1fr) }
@media (min-width: 56rem) { .desk { grid-template-columns: minmax(0, 3fr) minmax(20rem, 2fr) } }
@media (min-width: 56rem) { .desk > :last-child { position: sticky; top: 4.5rem } }
.desk p { margin: 0 }
.head-count { font-size: 1.25rem; font-weight: 600 }
.legend { font-size: .875rem }

.picker { overflow-x: auto }
.picker table { width: 100%; border-collapse: separate; border-spacing: 4px }
.picker :is(th, td) { border: 0; padding: 0; vertical-align: middle }
.picker label { display: flex; align-items: center; gap: .5rem; padding: .6rem .25rem; color: var(--foreground); font-size: .9375rem; white-space: nowrap; cursor: pointer }
.picker thead label { flex-direction: column-reverse; gap: .35rem; font-size: clamp(.75rem, 2vw, .9375rem) }
.picker td {
  border-radius: var(--radius);
  background: var(--muted);
  text-align: center;
  font-variant-numeric: tabular-nums;
  transition: background-color .12s;
}
.picker td.vacant { background: none; color: var(--muted-foreground) }
.picker td.alone { background: light-dark(#fdeec8, #4a3810); font-weight: 600 }
.picker td.picked { background: var(--primary); color: var(--primary-foreground); font-weight: 600 }
.picker td.alone.picked { box-shadow: inset 0 0 0 3px #f0b429 }

/* An answer or a refusal */
.answer { --tone: light-dark(#17663a, #6fd39b); padding: 1.25rem; border-radius: var(--radius); background: color-mix(in srgb, var(--tone) 8%, var(--card)) }
.answer.refused { --tone: light-dark(#a3261c, #ff9c91) }
.answer p { margin: 0 }
.verdict { display: flex; align-items: center; gap: .5rem; color: var(--tone); font-weight: 600 }
.answer .total { font-size: 2rem; font-weight: 650; line-height: 1.25; font-variant-numeric: tabular-nums }
.due.short { padding: .75rem; border-radius: var(--radius); background: var(--short-fill); color: var(--short) }
.recipe { display: grid; gap: .5rem; max-height: 24rem; margin: 0; padding: 0; overflow-y: auto; list-style: none; overflow-wrap: anywhere }
.recipe li { display: grid; grid-template-columns: 1rem 1fr auto; gap: .5rem; margin: 0 }
.recipe small { display: block; color: var(--muted-foreground) }
.recipe .sign { font-weight: 700 }
.recipe .result { padding-top: .5rem; border-top: 1px solid var(--foreground); color: var(--tone) }

/* An answer and the month before. The months stack if their figures don't fit side by side. */
.comparison :is(p, h3, dl, dd) { margin: 0 }
.comparison form { gap: .5rem }
.comparison button { white-space: normal }
.comparison [role=status]:has(*) { margin-top: 1rem }
.comparison dd { font-weight: 600; font-variant-numeric: tabular-nums }
.comparison dt { color: var(--muted-foreground); font-weight: 400 }
.comparison .months { display: flex; flex-wrap: wrap; gap: .5rem }
.comparison .months > div { flex: 1; padding: .625rem; border-radius: var(--radius); background: var(--muted) }
.comparison .months h3 { font-size: .9375rem }
.comparison .months dl { display: block }
.comparison .months dt { margin-top: .5rem; font-size: .8125rem }
.comparison .changes { display: grid; grid-template-columns: 1fr; gap: .25rem }
.comparison .changes > div { display: flex; flex-wrap: wrap; justify-content: space-between; align-items: baseline; column-gap: 1rem }

/* Beside a long grid, the end of a comparison would otherwise stay stuck below the window. */
@media screen and (min-width: 56rem) {
  .desk > :has(.comparison [role=status] > *) { max-height: calc(100dvh - 5.5rem); margin: -4px; padding: 4px; overflow-y: auto }
}

/* A report or its preview */
.progress progress { width: 100% }
b.short { color: var(--short) }
.shortfalls b { text-align: end }
.shortfalls :is(div, small, button) { white-space: normal }
.shortfalls button { text-align: start }
.report table { width: 100%; border-collapse: separate; border-spacing: 4px; font-variant-numeric: tabular-nums }
.report :is(th, td) { border: 0; padding: .5rem .625rem; vertical-align: top; text-align: start }
.report th[scope=row] { color: var(--foreground); font-size: .9375rem; font-weight: 600; white-space: normal; overflow-wrap: anywhere }
.report .part { border-radius: var(--radius); background: var(--muted); font-weight: 400; white-space: normal }
.report .part > * { display: block }
.report .part.edge { background: color-mix(in srgb, var(--primary) 12%, var(--card)) }
.report .part:has(.short) { background: var(--short-fill); box-shadow: inset 0 0 0 2px var(--short) }
.report .part:has(.refused) { background: none; outline: 1px dashed var(--muted-foreground); outline-offset: -1px }
.report :is(small, .unasked, .grades) { color: var(--muted-foreground); font-size: .8125rem }
.report .given { color: light-dark(#17663a, #6fd39b) }
.report :is(.refused, .sum) { font-weight: 600 }
@media screen and (min-width: 48rem) {
  .report { max-height: 85dvh; overflow: auto }
  .report .part { width: 12rem; min-width: 8.5rem }
  .report .part > .grades:not(.always) { display: none }
  .report th { position: sticky; top: 0; background: var(--background) }
  .report th[scope=row] { top: auto; left: 0; width: 8rem; min-width: 6rem }
  .report thead th { z-index: 1 }
}

/* On a phone, a line's cells wrap under its name. */
@media screen and (width < 48rem) {
  .report :is(table, tbody, tfoot) { display: block }
  .report :is(thead, .unasked) { display: none }
  .report tr { display: grid; grid-template-columns: repeat(auto-fill, minmax(9rem, 1fr)); gap: 4px; margin-bottom: .75rem }
  .report th[scope=row], .report.summary tbody .part { grid-column: 1 / -1 }
  .report th[scope=row] { padding-inline: 0 }
}
