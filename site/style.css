@import "stet/look";

/* Blue leaves green, red and amber to mean easy, difficult and disputed. */
@palette { color: #1d4e89; gray: cool }

/* Whatever has one of these classes takes its colors from its verdict. */
.is-easy { --ink: var(--success); --soft: var(--success-soft); --mark: var(--success-mark) }
.is-disputed { --ink: var(--warning); --soft: var(--warning-soft); --mark: var(--warning-mark) }
.is-difficult { --ink: var(--destructive); --soft: var(--destructive-soft); --mark: var(--destructive-fill) }
.is-unknown { --ink: var(--muted-foreground); --soft: var(--secondary); --mark: var(--input) }
.verdict { color: var(--ink); background: var(--soft) }

/* Signing in */
.sign-in { width: 100%; max-width: 24rem; margin-inline: auto }
.signed-out { visibility: hidden }
.sign-in-again { width: 26rem; border: 0; background: none; box-shadow: none }
.sign-in-again[open] { display: grid; gap: 1rem }
.sign-in-again > .row { order: -1 }
.sign-in-again::backdrop { background: var(--background) }
fieldset[name=code] { display: contents }

/* Layout */
.account-link { display: flex; align-items: center; gap: 0.5rem; color: inherit; text-decoration: none }
.shell nav .to-check { color: white; background: var(--destructive-fill) }
/* A tablet's bar has no room for both the menu's icons and the app's name. */
@media (min-width: 48.01rem) and (max-width: 60rem) {
  .shell > header > nav svg { display: none }
}
.feed { width: 100%; max-width: 44rem; margin-inline: auto }
.back { display: inline-flex; align-items: center; gap: 0.25rem; text-decoration: none }
.reviews, .drops { display: grid; gap: 0.75rem; align-content: start; padding: 0; list-style: none }
.drops { counter-reset: drop }
.written { white-space: pre-line; overflow-wrap: anywhere }
.bar-cell { width: 42%; padding-block: 0.75rem 0.5rem }
/* These hold names, which may have no space to break at. */
hgroup, dialog h2, td.wrap { overflow-wrap: anywhere }
.fleet-answers td.wrap { min-width: 0 }
.with-aside { display: grid; grid-template-columns: minmax(0, 1fr); gap: 1.5rem 2rem; align-items: start }
@media (min-width: 60rem) {
  .with-aside { grid-template-columns: minmax(0, 1fr) 20rem }
}

/* Forms */
.short-form { max-width: 28rem }
.one-form { width: 100%; max-width: 34rem; margin-inline: auto }
.one-form [role=combobox] { width: 100% }
.one-form form > .primary { width: 100%; min-height: 3rem; font-size: 1.05rem }
.unsent { display: contents }
.unsent button + button { margin-inline-start: 0.5rem }
.form-dialog { width: 36rem }
.form-dialog > h2 { padding-block-end: 1rem; margin-block: 0 }
.form-dialog footer > .aside { margin-inline-end: auto }
