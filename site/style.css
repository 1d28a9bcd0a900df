@import "stet/look";

/* The build works out the page's colors from this one, which is fired clay. */
@palette { color: #9a4a1f; gray: warm }

:root {
  --font-heading: "Iowan Old Style", Charter, Georgia, serif;

  /* The map's colors. */
  --ground: light-dark(#f6efe2, #29231c);
  --ink: light-dark(#4a4036, #d6cbbb);
  --finds: light-dark(#a8481c, #ee9560);
  --to-dig: light-dark(#1769c9, #6cb0ff);
  --closed: light-dark(#23683c, #6fcf8f);
  --blocked: light-dark(#c4174f, #ff7da3);
  --waiting: #f6c026;
}

.shell > header { padding-inline: min(1.5rem, 4vw) }
.account-link {
  display: flex;
  gap: 0.5rem;
  align-items: center;
  color: inherit;
  text-decoration: none;
}

.welcome {
  display: grid;
  grid-template-columns: repeat(auto-fit, minmax(min(20rem, 100%), 1fr));
  gap: 2rem 4rem;
  place-content: center;
  align-items: center;
  max-width: 62rem;
  min-height: 100dvh;
  margin-inline: auto;
  padding: 1.5rem;
}
@media (max-width: 48rem) { .welcome [inert] { display: none } }
.welcome h1 { font-size: 2.75rem }
.welcome h1 + p { font-size: 1.125rem; color: var(--muted-foreground) }

.sign-in { width: 100%; max-width: 24rem; margin-inline: auto }
.signed-out { visibility: hidden }
.sign-in-again { width: 26rem; border: 0; background: none; box-shadow: none }
.sign-in-again[open] { display: grid; gap: 1rem }
.sign-in-again > .row { order: -1 }
.sign-in-again::backdrop { background: var(--background) }
fieldset[name=code] { display: contents }

.badge.to-dig {
  background: color-mix(in srgb, var(--to-dig) 14%, transparent);
  color: var(--to-dig);
}
