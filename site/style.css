@import "stet/look";

@palette { color: #0b5f8a; gray: cool }

.sign-in { width: 100%; max-width: 24rem; margin-inline: auto }
.signed-out { visibility: hidden }
.sign-in-again { width: 26rem; border: 0; background: none; box-shadow: none }
.sign-in-again[open] { display: grid; gap: 1rem }
.sign-in-again > .row { order: -1 }
.sign-in-again::backdrop { background: var(--background) }
.welcome {
  min-height: 100dvh; padding: 2rem 1.25rem; display: flex; flex-wrap: wrap; gap: 2rem 5rem;
  place-content: center; align-items: center;
  background: linear-gradient(170deg, #0d6c9c, #06283d 75%);
}
.welcome > .stack { max-width: 26rem; color: #e3f1f9; font-size: 1.1rem }
.welcome > .stack > svg { width: 3rem; height: 3rem; color: #ffcf4a }
.welcome h1 { font-size: 2.4rem; line-height: 1.1; color: #fff }
.welcome .sign-in { margin: 0 }

/* The frame */
.shell > header { --background: #082f49; background: var(--background); color: var(--foreground) }
.shell > header nav a { color: #cfe3ef }
.shell > header nav a:is(:hover, [aria-current]) { background: #ffffff1f; color: #fff }
@media print { .shell > header { display: none } }
.me { display: flex; align-items: center; gap: .5rem; color: inherit; text-decoration: none; line-height: 1.2 }
.me small { display: block; color: var(--muted-foreground); text-transform: capitalize }
.short-form { max-width: 28rem }

/* Forms and tables */
.side-by-side { display: grid; grid-auto-flow: column; grid-auto-columns: minmax(0, 1fr); gap: .75rem }
footer > .aside { margin-inline-end: auto }
.when .row { --gap: 1.25rem }
.paste-box .stack { margin-top: .5rem }
.people > li { align-items: center; gap: .75rem }
.last-column { width: 4.5rem; text-align: center }
.two-lines { display: grid; line-height: 1.35; white-space: normal }
.two-lines small:empty { display: none }
.two-lines small { color: var(--muted-foreground); font-weight: 400 }
.sentence::first-letter { text-transform: uppercase }
.action-bar { display: flex; flex-wrap: wrap; align-items: start; gap: 1rem 1.5rem; max-width: none }
.action-bar > div { flex: 1 1 14rem }
@media (width > 40rem) { .action-bar > button { margin-top: 1.6rem } }
.action-bar > .form-error { flex-basis: 100% }
dialog.roomy { width: 42rem }
.value-fields { display: grid; grid-template-columns: repeat(auto-fill, minmax(11rem, 1fr)); gap: .9rem 1rem; align-items: start }
.value-fields label { overflow-wrap: anywhere }

/* A table that isn't in pages keeps its desktop width on a phone, which would cut off its cards. */
@media (width <= 40rem) {
  main table { min-width: 0 !important; width: 100% !important }
  main th:has([type=checkbox]) { display: flex; align-items: center; gap: .75rem; padding-inline: 0 }
  main th:has([type=checkbox])::after { content: "Tick all" }
}

/* Values and statuses */
.value { font-weight: 600; font-variant-numeric: tabular-nums; overflow-wrap: anywhere }
.value.unwanted { color: var(--warning) }
.two-lines > .badge { justify-self: start }
.is-confirmed { background: var(--success-soft); color: var(--success) }
.is-awaiting_report { background: var(--selected); color: var(--primary-text) }
.is-needs_sending, .is-differs, .is-other_sent, .is-unknown_since_restart, .is-never_reported { background: var(--warning-soft); color: var(--warning) }
.is-gone_back { background: var(--destructive-soft); color: var(--destructive) }
.is-nothing_wanted { background: var(--secondary); color: var(--muted-foreground) }
.code { font-family: var(--font-mono, ui-monospace, monospace); font-size: .78rem }

/* A contact list */
.todo-send { font-weight: 600 }
.todo-done { color: var(--success) }
.todo-out_of_date { color: var(--destructive); font-weight: 600 }
.value.large { font-size: 1.15rem }
.two-lines .changed { color: var(--destructive); font-weight: 600 }
/* A card's cells would otherwise be sized by what's in them, and so differ from line to line. */
@media (width <= 40rem) {
  td.card-half { flex: 1 1 40%; min-width: 0 }
  td.card-whole { flex: 1 1 100%; min-width: 0 }
}
.open-list { display: flex; align-items: start; gap: .5rem }
.open-list > button { margin-top: 1.6rem }
@media print { .screen-only { display: none } }

/* Warnings */
.alert > :is(div, p) { flex: 1 1 14rem; max-width: none }
.alert:has(> :is(button, .button)) { display: flex; flex-wrap: wrap; align-items: start }
.alert > :is(button, .button) { background: var(--card) }
.gone-back a { color: inherit }
.gone-back ul { margin: .15rem 0 0; padding: 0; list-style: none }

/* The fleet */
.marks { display: inline-flex; flex-wrap: wrap; gap: 3px; vertical-align: middle }
.mark { display: grid; place-items: center; width: 1.4rem; height: 1.4rem; border-radius: 4px }
.mark svg { width: .85rem; height: .85rem }
.legend { max-width: none; display: flex; flex-wrap: wrap; gap: .4rem }
