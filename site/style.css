@import "stet/look";

/* Indigo, the dye that Bengal was known for, on the gray of unbleached cotton. */
@palette { color: #34479b; gray: warm }

.short-form { max-width: 28rem }

/* Signing in */
.entrance { display: grid; min-height: 100dvh; grid-template-columns: repeat(auto-fit, minmax(min(24rem, 100%), 1fr)) }
.entrance > section { display: grid; align-content: center; gap: 1.25rem; padding: clamp(1.5rem, 6vw, 5rem) }
.pitch {
  color: #eef0fb;
  background:
    repeating-linear-gradient(90deg, #ffffff0a 0 2px, transparent 2px 28px),
    repeating-linear-gradient(0deg, #ffffff0a 0 2px, transparent 2px 28px),
    #222f6b;
}
.pitch p { max-width: 32rem }
.pitch .brand { display: flex; align-items: center; gap: .5rem; font-weight: 600; color: inherit }
.pitch .motto { font-size: clamp(1.4rem, 3vw, 2.25rem); font-weight: 600; line-height: 1.2 }
.sign-in { width: 100%; max-width: 24rem; margin-inline: auto }
.signed-out { visibility: hidden }
.sign-in-again { width: 26rem; border: 0; background: none; box-shadow: none }
.sign-in-again[open] { display: grid; gap: 1rem }
.sign-in-again > .row { order: -1 }
.sign-in-again::backdrop { background: var(--background) }
fieldset[name=code] { display: contents }

/* A month's list */
.new-worker { display: grid; grid-template-columns: repeat(auto-fit, minmax(8rem, 1fr)); align-items: start; max-width: none }
.new-worker > button { margin-top: 1.6rem; justify-self: stretch }
@media (min-width: 60rem) { .new-worker { grid-template-columns: 3fr 5fr 4fr 2fr 3fr auto } }
dialog.import { width: 44rem }
.import textarea { min-height: 12rem; max-height: 45dvh; font-family: ui-monospace, monospace; white-space: pre }
