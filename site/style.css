@import "stet/look";

/* The color of a washed rind. The build works out the page's other colors from it. */
@palette { color: #9a4f1a; gray: warm }

:root {
  --font-heading: "Iowan Old Style", "Palatino Linotype", Palatino, Charter, Georgia, serif;
}

/* The frame */
.logo { width: 1.75rem; height: 1.75rem; flex: none }
.brand { font-family: var(--font-heading); font-size: 1.15rem }
.account { display: flex; align-items: center; justify-content: space-between; flex-wrap: wrap; gap: .5rem }
.account > a { display: flex; align-items: center; gap: .5rem; color: inherit; text-decoration: none }
.short-form { max-width: 30rem }

/* Signing in */
.welcome { display: grid; place-items: center; min-height: 100dvh; padding: 1rem; background: var(--muted) }
.sign-in { width: 100%; max-width: 24rem; margin-inline: auto }
.sign-in hgroup { text-align: center; justify-items: center }
.sign-in .logo { width: 3.5rem; height: 3.5rem; margin-inline: auto }
.signed-out { visibility: hidden }
.sign-in-again { width: 26rem; border: 0; background: none; box-shadow: none }
.sign-in-again[open] { display: grid; gap: 1rem }
.sign-in-again > .row { order: -1 }
.sign-in-again::backdrop { background: var(--background) }
fieldset[name=code] { display: contents }
