@import "stet/look";

/* The ink and paper of an annual report. Red, amber and green are kept for verdicts. */
@palette { color: #1f4788; gray: warm }

:root {
  --font-heading: "Iowan Old Style", "Palatino Linotype", Charter, Georgia, "Liberation Serif", serif;
  --font-size: 15px;
}

h1 { font-size: 2rem; line-height: 1.15 }
h1, h2, h3, hgroup p { overflow-wrap: anywhere }

/* The frame */
.brand { display: inline-flex; align-items: center; gap: .5rem; color: var(--primary-text); font: 700 1.25rem var(--font-heading); text-decoration: none }
.brand svg { width: 1.5rem; height: 1.5rem }
.account { height: auto; text-align: start; line-height: 1.2 }
.account small { display: block; color: var(--muted-foreground); font-weight: 400 }

/* A meeting's heading and sections */
.masthead { display: flex; flex-wrap: wrap; align-items: end; justify-content: space-between; gap: 1rem 3rem }
.masthead hgroup p { color: var(--primary-text); font-size: .8rem; font-weight: 700; letter-spacing: .08em; text-transform: uppercase }
.facts { display: flex; flex-wrap: wrap; gap: .5rem 2rem; margin: 0 }
.facts dt { color: var(--muted-foreground); font-size: .8rem }
.facts dd { margin: 0; font-weight: 600 }
.sections { display: flex; gap: 1.75rem; overflow-x: auto; box-shadow: inset 0 -1px var(--border) }
.sections a { padding-block: .6rem; color: var(--muted-foreground); font-weight: 600; text-decoration: none; white-space: nowrap }
.sections a:hover { color: var(--foreground) }
.sections a[aria-current] { color: var(--foreground); box-shadow: inset 0 -3px var(--primary-text) }

/* Tables */
.two-lines small { display: block; color: var(--muted-foreground); font-weight: 400 }
td dialog { white-space: normal; text-align: start }

/* Forms */
.slim { max-width: 28rem }
form.one-line { display: grid; grid-template-columns: repeat(auto-fit, minmax(11rem, 1fr)); align-items: start; max-width: none }
form.one-line > button { margin-top: 1.7rem }
form.one-line > .form-error { grid-column: 1 / -1 }

/* Signing in */
.welcome { display: grid; grid-template-columns: repeat(auto-fit, minmax(min(100%, 22rem), 1fr)); gap: 3rem; place-content: center; align-items: center; max-width: 64rem; min-height: 100dvh; margin-inline: auto; padding: 2rem 1.25rem }
.welcome h1 { font-size: clamp(2rem, 5vw, 3rem); margin-block: .75rem }
.steps { display: grid; gap: 1rem; padding-inline-start: 1.25rem; color: var(--muted-foreground) }
.steps strong { display: block; color: var(--foreground) }
.sign-in { width: 100%; max-width: 24rem; margin-inline: auto }
.signed-out { visibility: hidden }
.sign-in-again { width: 26rem; border: 0; background: none; box-shadow: none }
.sign-in-again[open] { display: grid; gap: 1rem }
.sign-in-again > .row { order: -1 }
.sign-in-again::backdrop { background: var(--background) }
fieldset[name=code] { display: contents }
