@import "stet/look";

/* Blue leaves green, red and amber to mean easy, difficult and disputed. */
@palette { color: #1d4e89; gray: cool }

.sign-in { width: 100%; max-width: 24rem; margin-inline: auto }
.signed-out { visibility: hidden }
.sign-in-again { width: 26rem; border: 0; background: none; box-shadow: none }
.sign-in-again[open] { display: grid; gap: 1rem }
.sign-in-again > .row { order: -1 }
.sign-in-again::backdrop { background: var(--background) }
fieldset[name=code] { display: contents }

.account-link { display: flex; align-items: center; gap: 0.5rem; color: inherit; text-decoration: none }
.short-form { max-width: 28rem }
.form-dialog { width: 36rem }
.form-dialog h2 { margin-block-end: 1rem }
.form-dialog footer > .aside { margin-inline-end: auto }
.written { white-space: pre-line; overflow-wrap: anywhere }
.back { display: inline-flex; align-items: center; gap: 0.25rem; text-decoration: none }
.one-form { width: 100%; max-width: 34rem; margin-inline: auto }
.pair { display: grid; grid-template-columns: 1fr 1fr; gap: 1rem; align-items: start }

/* Whatever has one of these classes takes its colors from its verdict. */
.is-easy { --ink: var(--success); --soft: var(--success-soft); --mark: var(--success-mark) }
.is-disputed { --ink: var(--warning); --soft: var(--warning-soft); --mark: var(--warning-mark) }
.is-difficult { --ink: var(--destructive); --soft: var(--destructive-soft); --mark: var(--destructive-fill) }
.is-unknown { --ink: var(--muted-foreground); --soft: var(--secondary); --mark: var(--input) }
.verdict { color: var(--ink); background: var(--soft) }
.one-form [role=combobox] { width: 100% }
.one-form form > .primary { width: 100%; min-height: 3rem; font-size: 1.05rem }
.feed { width: 100%; max-width: 44rem; margin-inline: auto }
.reviews { display: grid; gap: 0.75rem; align-content: start; padding: 0; list-style: none }
.yard-notes { display: flex; gap: 0.5rem; max-width: 50rem }
.yard-notes svg { flex: none; margin-block-start: 0.2em; color: var(--muted-foreground) }
.answers { --gap: 1.5rem }
.answers section { display: grid; gap: 0.75rem }

/* An answer to an earlier question fades, but not so soon that a quick reply flickers. */
.out-of-date { opacity: 0.35; filter: grayscale(1); transition: opacity 0.15s 0.2s, filter 0.15s 0.2s }
.evidence { display: grid; grid-template-columns: repeat(auto-fit, minmax(min(24rem, 100%), 1fr)); gap: 1.5rem 2rem; align-items: start }
.answers :is(h2, p), .review :is(h2, p) { margin-block: 0 }
.set-aside .reviews .review { background: none }
.set-aside .verdict { color: var(--muted-foreground); background: var(--secondary) }
.bar-cell { width: 42%; padding-block: 0.75rem 0.5rem }
.with-aside { display: grid; grid-template-columns: minmax(0, 1fr); gap: 1.5rem 2rem; align-items: start }
@media (min-width: 60rem) { .with-aside { grid-template-columns: minmax(0, 1fr) 20rem } }
