@import "stet/look";

/* The build works out the page's colors from this one, a eucalyptus green. */
@palette { color: #1f6a5a; gray: warm }

:root { --font-heading: Charter, "Bitstream Charter", "Iowan Old Style", Georgia, serif }

/* Signing in */
.welcome {
  display: grid;
  grid-template-columns: repeat(auto-fit, minmax(min(100%, 20rem), 1fr));
  gap: 2rem 4rem;
  align-content: center;
  align-items: center;
  max-width: 60rem;
  min-height: 100dvh;
  margin-inline: auto;
  padding: 1.5rem;
}
.welcome h1 { font-size: clamp(1.9rem, 5vw, 2.75rem); line-height: 1.1 }
.welcome .brand { display: flex; gap: .5rem; align-items: center; font-weight: 600; text-decoration: none }
.sign-in { width: 100%; max-width: 24rem; margin-inline: auto }
.signed-out { visibility: hidden }
.sign-in-again { width: 26rem; border: 0; background: none; box-shadow: none }
.sign-in-again[open] { display: grid; gap: 1rem }
.sign-in-again > .row { order: -1 }
.sign-in-again::backdrop { background: var(--background) }

/* Parts that several screens use */
.form-dialog { width: 34rem }
.two-lines { display: grid; gap: .125rem }
.two-lines b { font-weight: 600 }
.two-lines small { color: var(--muted-foreground) }
.two-lines a { color: inherit; text-decoration: none }
.two-lines a:hover { text-decoration: underline }
.two-lines .due.danger { color: var(--destructive); font-weight: 600 }
.two-lines .due.warning { color: var(--warning); font-weight: 600 }
.person { display: flex; gap: .75rem; align-items: center }
.toolbar { display: flex; flex-wrap: wrap; gap: .75rem 1.5rem; align-items: center; justify-content: space-between; margin-top: 2rem }
main.reading { max-width: 60rem; margin-inline: auto }
main.reading > section { padding-top: 0; border-top: 0 }
main.narrower { max-width: 44rem }
main.reading form, main.reading [role=combobox] { width: 100%; max-width: none }
:is(.card, .banner, .form-dialog, aside) :is(p, header, h3) { margin-block: 0 }
.fields { display: grid; grid-template-columns: repeat(auto-fit, minmax(min(100%, max(13rem, 40%)), 1fr)); gap: 1rem }
.fields.three { grid-template-columns: repeat(auto-fit, minmax(9rem, 1fr)) }

/* On a phone, a problem's reason needs the width of its card. */
td:has(.outcome) { flex-basis: 100% }

/* Whose move it is, in the same colors as its badge */
.banner {
  display: grid;
  grid-template-columns: auto 1fr;
  gap: 1rem;
  padding: 1.25rem;
  border-radius: calc(var(--radius) * 1.5);
  background: var(--banner-tint);
}
.banner > svg { width: 1.75rem; height: 1.75rem; color: var(--banner-ink) }
.banner > .stack { --gap: .5rem }
.banner h2 { color: var(--banner-ink); font-size: 1.25rem }
.banner .row { margin-top: .375rem }
.banner button:not(.primary, .ghost, :hover) { background: var(--card); box-shadow: 0 0 0 1px var(--border) }
.banner.employee { --banner-tint: var(--warning-soft); --banner-ink: var(--warning) }
.banner.payroll { --banner-tint: var(--selected); --banner-ink: var(--primary-text) }
.banner.fund { --banner-tint: var(--tint-1); --banner-ink: var(--ink-1) }
.banner.closed { --banner-tint: var(--success-soft); --banner-ink: var(--success) }

/* Fund details */
.details-cards { display: grid; grid-template-columns: repeat(auto-fit, minmax(min(100%, 19rem), 1fr)); gap: 1rem }
.details-cards > .card { --gap: .75rem; align-content: start }
.details { display: grid; margin: 0 }
.details > div { display: grid; grid-template-columns: 8rem 1fr; gap: .5rem; align-items: center; min-height: 1.875rem }
.details dt { margin: 0; color: var(--muted-foreground); font-size: inherit; font-weight: 400 }
.details dd { display: flex; gap: .25rem; align-items: center; justify-content: space-between; margin: 0; overflow-wrap: anywhere }
.details mark { margin-inline-start: -.25rem; padding-inline: .25rem; border-radius: .25rem; background: var(--selected); color: inherit; font-weight: 600 }

.back { display: inline-flex; gap: .375rem; align-items: center; justify-self: start; color: var(--muted-foreground); text-decoration: none }
.back:hover { color: var(--foreground) }
