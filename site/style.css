@import "stet/look";

/* The ink and paper of an annual report. Red, amber and green are kept for verdicts. */
@palette { color: #1f4788; gray: warm }

:root {
  --font-heading: "Iowan Old Style", "Palatino Linotype", Charter, Georgia, "Liberation Serif", serif;
  --font-size: 15px;
}

h1 { font-size: 2rem; line-height: 1.15 }
h1, h2, h3, hgroup p { overflow-wrap: anywhere }

/* The frame */
.brand { display: inline-flex; align-items: center; gap: .5rem; color: var(--primary-text); font: 700 1.25rem var(--font-heading); text-decoration: none }
.brand svg { width: 1.5rem; height: 1.5rem }
.account { height: auto; text-align: start; line-height: 1.2 }
.account small { display: block; color: var(--muted-foreground); font-weight: 400 }

/* Forms */
.slim { max-width: 28rem }
form.one-line { display: grid; grid-template-columns: repeat(auto-fit, minmax(11rem, 1fr)); align-items: start; max-width: none }
form.one-line > button { margin-top: 1.7rem }
form.one-line > .form-error { grid-column: 1 / -1 }

/* Signing in */
.welcome { display: grid; grid-template-columns: repeat(auto-fit, minmax(min(100%, 22rem), 1fr)); gap: 3rem; place-content: center; align-items: center; max-width: 64rem; min-height: 100dvh; margin-inline: auto; padding: 2rem 1.25rem }
.welcome h1 { font-size: clamp(2rem, 5vw, 3rem); margin-block: .75rem }
.steps { display: grid; gap: 1rem; padding-inline-start: 1.25rem; color: var(--muted-foreground) }
.steps strong { display: block; color: var(--foreground) }
.sign-in { width: 100%; max-width: 24rem; margin-inline: auto }
.signed-out { visibility: hidden }
.sign-in-again { width: 26rem; border: 0; background: none; box-shadow: none }
.sign-in-again[open] { display: grid; gap: 1rem }
.sign-in-again > .row { order: -1 }
.sign-in-again::backdrop { background: var(--background) }
fieldset[name=code] { display: contents }
