@import "stet/look";

/* The build works out the page's colors from this one, a eucalyptus green. */
@palette { color: #1f6a5a; gray: warm }

:root { --font-heading: Charter, "Bitstream Charter", "Iowan Old Style", Georgia, serif }

/* Signing in */
.welcome {
  display: grid;
  grid-template-columns: repeat(auto-fit, minmax(min(100%, 20rem), 1fr));
  gap: 2rem 4rem;
  align-content: center;
  align-items: center;
  max-width: 60rem;
  min-height: 100dvh;
  margin-inline: auto;
  padding: 1.5rem;
}
.welcome h1 { font-size: clamp(1.9rem, 5vw, 2.75rem); line-height: 1.1 }
.welcome .brand { display: flex; gap: .5rem; align-items: center; font-weight: 600; text-decoration: none }
.sign-in { width: 100%; max-width: 24rem; margin-inline: auto }
.signed-out { visibility: hidden }
.sign-in-again { width: 26rem; border: 0; background: none; box-shadow: none }
.sign-in-again[open] { display: grid; gap: 1rem }
.sign-in-again > .row { order: -1 }
.sign-in-again::backdrop { background: var(--background) }

/* Parts that several screens use */
.form-dialog { width: 34rem }
.two-lines { display: grid; gap: .125rem }
.two-lines b { font-weight: 600 }
.two-lines small { color: var(--muted-foreground) }
.two-lines .row-link { color: inherit; text-decoration: none }
.two-lines .due.danger { color: var(--destructive); font-weight: 600 }
.two-lines .due.warning { color: light-dark(#92400e, #fbbf24); font-weight: 600 }
.person { display: flex; gap: .75rem; align-items: center }
.toolbar { display: flex; flex-wrap: wrap; gap: .75rem 1.5rem; align-items: center; justify-content: space-between }
