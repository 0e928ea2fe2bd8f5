@import "stet/look";

@palette { color: #0b6aa8 }

.welcome {
  display: grid;
  grid-template-columns: repeat(auto-fit, minmax(min(20rem, 100%), 1fr));
  align-content: center;
  align-items: center;
  gap: 2rem 3rem;
  min-height: 100dvh;
  max-width: 60rem;
  margin-inline: auto;
  padding: 1.5rem;
}
.welcome hgroup { display: grid; gap: 0.75rem }
.welcome hgroup svg { width: 3.5rem; height: 3.5rem; color: var(--primary-text) }
.welcome h1 { font-size: 2.25rem }
.welcome hgroup p { font-size: 1.125rem }

.sign-in { width: 100%; max-width: 24rem; margin-inline: auto }
.signed-out { visibility: hidden }
.sign-in-again { width: 26rem; border: 0; background: none; box-shadow: none }
.sign-in-again[open] { display: grid; gap: 1rem }
.sign-in-again > .row { order: -1 }
.sign-in-again::backdrop { background: var(--background) }
fieldset[name=code] { display: contents }

/* The desk's grid needs more width than the look gives. */
.shell > main { max-width: 96rem }
@media (min-width: 60rem) {
  .shell > main { padding: 1.5rem }
  .shell > header { padding-inline: max(1.5rem, 50% - 46.5rem) }
}

.account { display: flex; align-items: center; gap: 0.5rem; color: inherit; text-decoration: none; line-height: 1.2 }
.account small { display: block; color: var(--muted-foreground) }

/* A screen with a panel beside it, which goes underneath on a narrow window. */
.with-panel { display: grid; grid-template-columns: minmax(0, 1fr) 21rem; gap: 1.25rem; align-items: start }
.panel { position: sticky; top: 4.5rem }
@media (max-width: 60rem) {
  .with-panel { grid-template-columns: minmax(0, 1fr) }
  .panel { position: static }
}

.facts { display: grid; gap: 0.25rem; margin: 0 }
.facts > div { display: grid; grid-template-columns: 5rem 1fr; gap: 0.5rem }
.facts dt { font-size: inherit; color: var(--muted-foreground) }
.facts dd { margin: 0; overflow-wrap: anywhere }

/* The catalog */
.period, .filters { display: grid; grid-template-columns: repeat(auto-fit, minmax(9rem, 1fr)); gap: 0.75rem }
.period { background: color-mix(in oklab, var(--primary) 7%, var(--card)) }
.period .alert { grid-column: 1 / -1 }
.opening-times { grid-column: 1 / -1; display: grid; gap: 0.375rem; font-size: 0.8125rem }
.opening-times p { max-width: none; margin: 0 }
.opening-times dl { display: grid; grid-template-columns: repeat(auto-fill, minmax(6.25rem, 1fr)); gap: 0.375rem; margin: 0 }
.opening-times dd { margin: 0 }
.offers { display: grid; grid-template-columns: repeat(auto-fill, minmax(17rem, 1fr)); gap: 0.75rem; margin: 0; padding: 0 }
.offer { display: flex; flex-direction: column; gap: 0.625rem; padding: 1rem }
.offer > header, .offer > footer { display: flex; align-items: center; gap: 0.625rem }
.offer > footer { margin-top: auto; gap: 0.125rem; flex-wrap: nowrap; justify-content: end }
.offer > footer button { flex: none; padding-inline: 0.5rem }
.offer .status { margin-inline-end: auto; font-size: 0.8125rem; white-space: normal }
.offer h2 { font-size: 1rem }
.offer p { margin: 0; font-size: 0.8125rem }
.kind { display: grid; place-items: center; flex: none; width: 2.5rem; height: 2.5rem; border-radius: var(--radius); color: var(--tone); background: color-mix(in oklab, var(--tone) 14%, transparent) }
.kind svg { width: 1.375rem; height: 1.375rem }
.kind-cooler { --tone: light-dark(#b4530a, #f5b46a) }
.kind-ice_pack { --tone: light-dark(#0b6aa8, #7cc4f5) }
.kind-freezer { --tone: light-dark(#6545b8, #bba6f7) }
.specs { display: flex; gap: 1.5rem; margin: 0 }
.specs dt { font-size: 0.75rem; color: var(--muted-foreground) }
.specs dd { margin: 0; font-size: 1.0625rem; font-weight: 600 }
.lines:empty { display: none }
.lines > li { gap: 0.25rem; padding-block: 0.375rem }
.to-basket { position: fixed; inset: auto 1rem 5rem auto; box-shadow: 0 2px 12px #0004 }
.with-panel:has(#basket:focus-within) .to-basket { display: none }

/* A loan's status, and a piece's condition. The same color means the same thing on every screen. */
.loan-booked, .is-chilling { --tone: light-dark(#0b63a0, #7cc4f5) }
.loan-out, .is-out { --tone: light-dark(#6545b8, #bba6f7) }
.loan-at_risk, .loan-overdue, .is-overdue { --tone: light-dark(#b91c1c, #fca5a5) }
.loan-returned, .is-ready { --tone: light-dark(#11713a, #7fdca2) }
.loan-canceled, .loan-lapsed, .is-aside, .is-warm { --tone: light-dark(#545e68, #aab4bf) }
.is-dirty { --tone: light-dark(#9a4a08, #f5b46a) }
.is-drying { --tone: light-dark(#746200, #e3d372) }
.badge[class*="loan-"], .badge[class*="is-"] { color: var(--tone); background: color-mix(in oklab, var(--tone) 14%, transparent) }
h1 .badge { vertical-align: middle }
.tag { font-family: ui-monospace, monospace; font-weight: 600 }

/* Loans */
.loan { align-items: start }
.loan h2 { font-size: 1rem }
.loan .list > li { padding-block: 0.5rem }
.risk { border-color: light-dark(#f0b4b4, #7a3434); background: color-mix(in oklab, #dc2626 5%, var(--card)) }
.closed-times { max-width: none; margin: 0 }
.shortfall { display: flex; flex-wrap: wrap; align-items: center; gap: 0.375rem }
.shortfall p { flex-basis: 100%; max-width: none; margin: 0 }
.shortfall button { height: auto; min-height: 1.75rem; white-space: normal; text-align: start; background: var(--card); border: 1px solid var(--border) }
.holders { flex-basis: 100%; display: grid; gap: 0.375rem; min-width: 0; margin: 0; padding: 0; list-style: none }
.holders > li { margin: 0; padding-inline-start: 0.5rem; border-inline-start: 2px solid light-dark(#f0b4b4, #7a3434); overflow-wrap: anywhere }
.holders span { white-space: nowrap }
article.risk { display: grid; gap: 0.5rem; padding: 0.75rem }
.risk h3 { margin: 0; font-size: 0.9375rem }
.risk h3 small { display: block; font-weight: normal }
.shelf { display: flex; flex-flow: row wrap; gap: 0.25rem 1rem }

/* The desk */
.desk { display: grid; grid-template-columns: minmax(0, 1fr); gap: 0.75rem }
.desk .with-panel { grid-template-columns: minmax(0, 1fr) 18rem }
@media (max-width: 72rem) { .desk .with-panel { grid-template-columns: minmax(0, 1fr) } }
.views { display: flex; flex-wrap: wrap; align-items: center; gap: 0.375rem }
.views .is-everything { --tone: var(--foreground) }
.views button { display: block; width: auto; padding: 0.25rem 0.75rem; border: 1px solid var(--border); border-radius: var(--radius) }
.views button strong { font-size: 1.125rem; color: var(--tone) }
.views button[aria-pressed=true] { border-color: var(--tone); background: color-mix(in oklab, var(--tone) 10%, transparent) }
.desk-grid { display: grid; grid-template-columns: minmax(0, 1fr); gap: 0.5rem }
.commands { --gap: 0.125rem }
.views input { width: 10rem; margin-inline-start: 0.5rem }
.desk-grid .pin-first { max-height: max(20rem, 100dvh - var(--look-bars) - 11rem); font-size: 0.8125rem }
.desk-grid td, .desk-grid th { height: 1.75rem; padding: 0 0.4rem }
.desk-grid td.day { position: relative; padding: 0; border-inline-start: 1px solid var(--border) }
.desk > .empty { align-items: center; max-width: 34rem; margin: 4rem auto }
dialog.keys { width: 46rem }
dialog.keys dl.shortcuts { display: grid; grid-template-columns: repeat(auto-fit, minmax(16rem, 1fr)); gap: 0 2rem }
.chore { font-weight: 600; color: light-dark(#9a4a08, #f5b46a) }
.bar { position: absolute; inset-block: 28% }
.bar-chilling { background: light-dark(#6dbbf0, #4a9fd8) }
.bar-out { background: light-dark(#7454c9, #a08ae6) }
.bar-cleaning { background: light-dark(#f0a53f, #d9953a) }
.bar-overdue { background: repeating-linear-gradient(135deg, #e5737399 0 3px, #e5737333 3px 6px) }
.shade { position: absolute; inset-block: 0 }
.shade, .shade-key { background: color-mix(in oklab, var(--foreground) 10%, transparent) }
.legend { font-size: 0.75rem; color: var(--muted-foreground) }
.legend i { display: inline-block; width: 1rem; height: 0.625rem; margin-inline-end: 0.375rem }
.desk-panel, .desk-panel section { display: grid; gap: 0.5rem; align-content: start }
.desk-panel { gap: 1.25rem; font-size: 0.8125rem }
.desk-panel h2 { font-size: 0.9375rem }
.desk-panel .list > li { flex-wrap: nowrap; padding-block: 0.5rem }
@media (max-width: 40rem) {
  .views { flex-wrap: nowrap; overflow-x: auto }
  .views > * { flex: none }
  .commands { min-height: 2rem }
  .commands kbd, .commands :disabled, .legend button { display: none }
  .toasts { --toasts-inset: auto 1rem 5rem auto }
}

/* The freezer */
.chart { display: grid; grid-template-columns: repeat(7, minmax(0, 1fr)); margin-inline: 0 }
.chart p { margin: 0.375rem 0 0; text-align: center }
.chart small { display: block; font-size: 0.6875rem; color: var(--muted-foreground) }
.plot { position: relative; isolation: isolate; height: 11rem; border-block-end: 1px solid var(--muted-foreground); box-shadow: 1px 0 var(--border) }
.plot .shade { z-index: 1; pointer-events: none }
.level { position: absolute; bottom: 0; background: light-dark(#6dbbf0, #4a9fd8) }
.level.over { background: light-dark(#dc2626, #f87171) }
.capacity { position: absolute; inset-inline: 0; height: 0; border-block-start: 1px dashed var(--muted-foreground); font-size: 0.75rem; color: var(--muted-foreground) }
.freezer-lists { align-items: start }
.freezer-lists .list > li { padding-block: 0.5rem }

/* The stock */
.numbers { display: grid; grid-template-columns: repeat(auto-fit, minmax(7rem, 1fr)); gap: 0.75rem }
.freezer-size > button { align-self: end }
.freezer-size > div { flex: 0 0 11rem }

/* The hours */
.hours-form { max-width: 60rem }
.hours-form .zone { max-width: 22rem }
.hours-form :is([type=time], [type=date]) { width: auto }
.shift { min-height: 2.25rem }
.shift > label { width: 6.5rem }
.shift > .row { flex-wrap: nowrap; gap: 0.375rem }
.affected { max-height: 50dvh; overflow-y: auto }
.affected > li { padding-block: 0.5rem }

/* People */
.pantries .list > li { flex-wrap: nowrap; padding-block: 0.5rem }
