@import "stet/look";

/* The ink and paper of an annual report. Red, amber and green are kept for verdicts. */
@palette { color: #1f4788; gray: warm }

:root {
  --font-heading: "Iowan Old Style", "Palatino Linotype", Charter, Georgia, "Liberation Serif", serif;
  --font-size: 15px;
}

h1 { font-size: 2rem; line-height: 1.15 }
h1, h2, h3, hgroup p { overflow-wrap: anywhere }

/* The frame */
.brand { display: inline-flex; align-items: center; gap: .5rem; color: var(--primary-text); font: 700 1.25rem var(--font-heading); text-decoration: none }
.brand svg { width: 1.5rem; height: 1.5rem }
.places { --gap: .25rem; flex-wrap: nowrap; margin-inline-start: auto }
.account { height: auto; text-align: start; line-height: 1.2 }
.account small { display: block; color: var(--muted-foreground); font-weight: 400 }

/* The list of meetings */
.meeting > * { margin-block: 0 }
.meeting h2 { font: 600 1.35rem var(--font-heading) }
.meeting h2 a { text-decoration: none }
.meeting h2 a:hover { text-decoration: underline }

/* A meeting's heading and sections */
.masthead { display: flex; flex-wrap: wrap; align-items: end; justify-content: space-between; gap: 1rem 3rem }
.masthead hgroup p { color: var(--primary-text); font-size: .8rem; font-weight: 700; letter-spacing: .08em; text-transform: uppercase }
.facts { display: flex; flex-wrap: wrap; gap: .5rem 2rem; margin: 0 }
.facts dt { color: var(--muted-foreground); font-size: .8rem }
.facts dd { margin: 0; font-weight: 600 }
.sections { display: flex; gap: 1.75rem; overflow-x: auto; box-shadow: inset 0 -1px var(--border) }
.sections a { padding-block: .6rem; color: var(--muted-foreground); font-weight: 600; text-decoration: none; white-space: nowrap }
.sections a:hover { color: var(--foreground) }
.sections a[aria-current] { color: var(--foreground); box-shadow: inset 0 -3px var(--primary-text) }

/* The board */
.toolbar input[type=search] { flex: 1 1 10rem; max-width: 18rem }
.toolbar select { width: auto }
.toolbar [role=tablist] { gap: .25rem; margin: 0; padding: .2rem; border: 0; border-radius: var(--radius); background: var(--secondary); box-shadow: none }
.toolbar [role=tab] { min-height: 0; height: auto; margin: 0; padding: .25rem .7rem; border: 0; border-radius: calc(var(--radius) - 2px); box-shadow: none; white-space: nowrap }
.toolbar [role=tab][aria-selected=true] { background: var(--card); font-weight: 600 }
.list-section { display: grid; gap: .6rem }
.list-section + .list-section { margin-top: 1.75rem }
.list-section > h2 { font-size: .95rem }
.question { display: grid; grid-template-columns: 4.25rem minmax(0, 1fr) auto; align-items: center; gap: 1rem 1.25rem; padding: 1rem }
.question.is-returned { border-color: var(--tone); box-shadow: inset 4px 0 var(--tone) }
.question h3 { font: 600 1.2rem/1.3 var(--font-heading) }
.question :is(h3, h4) a { color: inherit; text-decoration: none }
.question :is(h3, h4) a:hover { text-decoration: underline }
.question .meters { width: 19rem }
.about { display: grid; gap: .35rem; justify-items: start }
.excerpt { display: -webkit-box; overflow: hidden; overflow-wrap: anywhere; -webkit-box-orient: vertical; -webkit-line-clamp: 2 }
.byline { display: flex; flex-wrap: wrap; gap: 0 1rem; color: var(--muted-foreground); font-size: .85rem }
.byline .wait { color: var(--primary-text); font-weight: 600 }
.backers { display: grid; place-content: center; justify-items: center; gap: 0; width: 4.25rem; min-height: 4.25rem; padding: .25rem; border-radius: var(--radius); line-height: 1.2; text-align: center }
.backers strong { font-size: 1.2rem; font-variant-numeric: tabular-nums }
.backers small { color: var(--muted-foreground); font-size: .75rem }
.backers.mine { background: var(--selected); color: var(--primary-text) }
button.backers { border: 1px solid var(--input) }
button.backers:hover, button.backers.mine { border-color: var(--primary-text) }

/* Similar questions that the company has grouped */
.card.group-card { padding: 0 }
.group-card > * { margin: 0 }
.group-card > header { border-start-start-radius: inherit; border-start-end-radius: inherit; background: var(--muted) }
.member { margin-inline: 1rem; padding-inline: 1.5rem 0; align-items: start }
.member + .member { border-top: 1px solid var(--border) }
.member h4 { font: 600 1.1rem/1.3 var(--font-heading); overflow-wrap: anywhere }
.member .about, .member > button.small { align-self: center }
.group-card > footer { padding: 1rem; border-top: 1px solid var(--border) }
.companions ul { padding-inline-start: 1.25rem; overflow-wrap: anywhere }
.reply.shared { display: block }
.shared h2 { font: 600 1.55rem/1.25 var(--font-heading) }
.label { color: var(--muted-foreground); font-size: .85rem; overflow-wrap: anywhere }

/* One question, and its replies */
.thread { display: grid; gap: 1rem }
.thread > *, .reply > *, .reply .stack > * { margin: 0 }
.thread .question { align-items: start; padding: 1.25rem }
.thread .question h2 { font: 600 1.55rem/1.25 var(--font-heading) }
.thread .about { gap: .6rem }
.thread > .alert { max-width: none }
.back { display: inline-flex; align-items: center; gap: .3rem; justify-self: start; text-decoration: none }
.prose { max-width: 44rem; line-height: 1.6; white-space: pre-wrap; overflow-wrap: anywhere }
.reply { display: grid; grid-template-columns: minmax(0, 1fr) 22rem; gap: 1.25rem 2rem }
.reply > .stack { --gap: .75rem; align-content: start }
.reply .prose { font: 1.12rem/1.55 var(--font-heading) }
.reply aside { align-self: start; padding: 1rem; border-radius: var(--radius); background: var(--muted) }
.reply h4 { padding-top: .5rem }
.notes { display: grid; gap: .5rem; max-height: 20rem; overflow-y: auto; padding: 0; list-style: none }
.notes li { padding: .1rem .8rem; border-inline-start: 3px solid var(--warning); white-space: pre-wrap; overflow-wrap: anywhere }
.verdict { grid-column: 1 / -1; max-width: none; padding-top: 1.25rem; border-top: 1px solid var(--border) }
.stack > .verdict { padding-top: 0; border-top: 0 }
.verdict legend { font: 600 1.35rem var(--font-heading) }
.choices { display: flex; flex-wrap: wrap; gap: .75rem; margin-top: .5rem }
.choices label { flex: 0 1 16rem; padding: .8rem 1rem; border: 1px solid var(--input); border-radius: var(--radius); font-weight: 600; cursor: pointer }
.choices label:has(:checked) { border-color: var(--primary-text); background: var(--selected) }

/* A question with its replies or a form under it, on the secretary's list or a group's screen */
.with-replies { align-items: start }
.with-replies > button, .with-replies .about { align-self: center }
.with-replies .work { grid-column: 2 / -1 }
.with-replies .reply { margin: 0; padding: 1rem 0 0; border-width: 1px 0 0; border-radius: 0; box-shadow: none }
.with-replies .reply h3 { font: 700 1rem var(--font-sans) }
.with-replies .reply .meters { width: auto }

/* A reply that's being written */
.stranded .alert, .reply-form > .alert { max-width: none; margin: 0; overflow-wrap: anywhere }
.reply-form { max-width: none; gap: .75rem }
.reply-form textarea { min-height: 7rem }

/* The report */
.overview { display: grid; grid-template-columns: minmax(0, 3fr) minmax(0, 2fr); gap: 1rem }
.headline { font: 600 1.7rem/1.2 var(--font-heading) }
.outcomes { display: flex; gap: 3px; height: 1.75rem; overflow: hidden; border-radius: var(--radius) }
.outcomes span, .legend li::before { background: var(--tone); print-color-adjust: exact }
.legend { display: flex; flex-wrap: wrap; gap: .4rem 1rem; margin: 0; padding: 0; list-style: none; font-size: .85rem }
.legend li { margin: 0 }
.legend li::before { content: ""; display: inline-block; width: .65rem; height: .65rem; margin-inline-end: .4rem; border-radius: 2px }
.is-answered { --tone: var(--success) }
.is-being_judged { --tone: var(--primary-text) }
.is-waiting { --tone: var(--input) }
.is-returned { --tone: #d9941c }
.is-unanswered { --tone: var(--destructive) }

/* A meter's upright line marks half. */
.meters { display: grid; gap: .55rem; align-content: start }
.meters p, .about > *, .question > * { margin: 0 }
.caption { color: var(--muted-foreground); font-size: .72rem; font-weight: 700; letter-spacing: .05em; text-transform: uppercase }
.meter { --tone: var(--primary-text); display: grid; gap: .25rem; font-size: .85rem }
.final .meter { --tone: var(--destructive) }
.final .meter.passes { --tone: var(--success) }
.meter p { display: flex; align-items: center; gap: .4rem; font-variant-numeric: tabular-nums }
.meter p > :first-child { white-space: nowrap }
.meter small { color: var(--muted-foreground) }
.meter strong { margin-inline-start: auto }
.meter strong, .meter svg { display: block; color: var(--tone) }
.track { position: relative; height: .5rem; border-radius: 1rem; background: var(--accent); print-color-adjust: exact }
.fill { height: 100%; border-radius: inherit; background: var(--tone) }
.track::after { content: ""; position: absolute; inset: -.2rem auto -.2rem calc(50% - 1px); width: 2px; background: var(--foreground) }

/* Tables */
.two-lines small { display: block; color: var(--muted-foreground); font-weight: 400 }
td.wrap a { display: block; min-width: 12rem; padding-block: .4rem; overflow-wrap: anywhere; color: inherit; text-decoration: none }
td.wrap a:hover { text-decoration: underline }
td .badge.beside { margin-inline-start: .3rem }
td dialog { white-space: normal; text-align: start }

/* Forms */
dialog.roomy { width: 40rem }
.picker { display: grid; grid-template-columns: minmax(0, 1fr); gap: .35rem }
.picker [role=option] { white-space: normal; overflow-wrap: anywhere }
.uploads li { flex-direction: column; align-items: start }
.draft dl, #notices span { overflow-wrap: anywhere }
.draft dd { white-space: break-spaces }
.slim { max-width: 28rem }
form.one-line { display: grid; grid-template-columns: repeat(auto-fit, minmax(11rem, 1fr)); align-items: start; max-width: none }
form.one-line > button { margin-top: 1.7rem }
form.one-line > .form-error { grid-column: 1 / -1 }

/* Signing in */
.welcome { display: grid; grid-template-columns: repeat(auto-fit, minmax(min(100%, 22rem), 1fr)); gap: 3rem; place-content: center; align-items: center; max-width: 64rem; min-height: 100dvh; margin-inline: auto; padding: 2rem 1.25rem }
.welcome h1 { font-size: clamp(2rem, 5vw, 3rem); margin-block: .75rem }
.steps { display: grid; gap: 1rem; padding-inline-start: 1.25rem; color: var(--muted-foreground) }
.steps strong { display: block; color: var(--foreground) }
.sign-in { width: 100%; max-width: 24rem; margin-inline: auto }
.signed-out { visibility: hidden }
.sign-in-again { width: 26rem; border: 0; background: none; box-shadow: none }
.sign-in-again[open] { display: grid; gap: 1rem }
.sign-in-again > .row { order: -1 }
.sign-in-again::backdrop { background: var(--background) }
fieldset[name=code] { display: contents }

/* Phones */
@media (max-width: 50rem) {
  h1 { font-size: 1.6rem }
  .brand { font-size: 1.05rem }
  .account { padding-inline: .25rem }
  .facts { display: grid; grid-template-columns: auto auto; gap: .4rem 1rem; width: 100%; font-size: .85rem }
  form.one-line > button { margin-top: 0 }
  .toolbar > .primary { flex-basis: 100% }
  .thread .question h2 { font-size: 1.3rem }
  .question { grid-template-columns: 4.25rem minmax(0, 1fr); align-items: start; column-gap: .9rem }
  .question .meters { grid-column: 1 / -1; width: auto }
  .reply, .overview { grid-template-columns: minmax(0, 1fr) }
  .with-replies .work, .with-replies > button { grid-column: 1 / -1 }
  .member { padding-inline: 0 }
  .member > button.small { grid-column: 2; justify-self: start }
  .choices label { flex-grow: 1 }
}
