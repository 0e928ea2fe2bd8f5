@import "stet/look";

@palette { color: #0b6aa8 }

.welcome {
  display: grid;
  grid-template-columns: repeat(auto-fit, minmax(min(20rem, 100%), 1fr));
  align-content: center;
  align-items: center;
  gap: 2rem 3rem;
  min-height: 100dvh;
  max-width: 60rem;
  margin-inline: auto;
  padding: 1.5rem;
}
.welcome hgroup { display: grid; gap: 0.75rem }
.welcome hgroup svg { width: 3.5rem; height: 3.5rem; color: var(--primary-text) }
.welcome h1 { font-size: 2.25rem }
.welcome hgroup p { font-size: 1.125rem }

.sign-in { width: 100%; max-width: 24rem; margin-inline: auto }
.signed-out { visibility: hidden }
.sign-in-again { width: 26rem; border: 0; background: none; box-shadow: none }
.sign-in-again[open] { display: grid; gap: 1rem }
.sign-in-again > .row { order: -1 }
.sign-in-again::backdrop { background: var(--background) }
fieldset[name=code] { display: contents }

.account { display: flex; align-items: center; gap: 0.5rem; color: inherit; text-decoration: none; line-height: 1.2 }
.account small { display: block; color: var(--muted-foreground) }
