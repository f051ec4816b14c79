@import "stet/look";

@palette { color: #5a54d6 }

/* The sky has the same colors in light and dark mode, apart from the hours that aren't dark. */
:root {
  --night: #141938;
  --moonlit: light-dark(#eeedf3, #3b3c47);
  --window: #6f68ee;
  --amber: #f5b942;
  --starlight: #e9ebff;
  --moonlight: #f6e7b4;
}

.shell > main.flow { max-width: 90rem }
.account { display: flex; align-items: center; gap: .5rem; color: inherit; text-decoration: none }
.short-form { max-width: 32rem }

.legend { display: flex; flex-wrap: wrap; gap: .4rem 1.1rem; font-size: .8rem; color: var(--muted-foreground) }
.legend > span { display: flex; align-items: center; gap: .4rem }
.legend i { width: 1rem; height: 1rem; border-radius: 3px }

.porch {
  min-height: 100dvh;
  display: grid;
  grid-template-columns: repeat(auto-fit, minmax(min(18rem, 100%), 25rem));
  place-content: center;
  align-items: center;
  gap: 2rem 5rem;
  padding: 1.5rem;
  background:
    radial-gradient(circle at 20% 30%, #fffa 0 1px, transparent 1.5px) 0 0 / 173px 211px,
    radial-gradient(circle at 70% 80%, #fff6 0 1px, transparent 1.5px) 0 0 / 257px 139px,
    radial-gradient(circle at 40% 60%, #fffc 0 1.2px, transparent 2px) 0 0 / 419px 367px,
    linear-gradient(#070a1e, var(--night) 65%, #3a2a55 92%, #8a4a3c);
}
.porch > hgroup { display: grid; gap: .75rem; font-size: 1.05rem }
.porch > hgroup svg { width: 3rem; height: 3rem; color: var(--moonlight) }
.porch-title { font-size: 2.6rem; font-weight: 650; line-height: 1.1; color: var(--starlight) }

.sign-in { width: 100%; max-width: 24rem; margin-inline: auto }
.signed-out { visibility: hidden }
.sign-in-again { width: 26rem; border: 0; background: none; box-shadow: none }
.sign-in-again[open] { display: grid; gap: 1rem }
.sign-in-again > .row { order: -1 }
.sign-in-again::backdrop { background: var(--background) }
fieldset[name=code] { display: contents }
