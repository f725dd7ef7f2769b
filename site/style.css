@import "stet/look";

/* Fountain-pen blue on warm paper, like a club's box of index cards. */
@palette { color: #27548a; gray: warm }

:root {
  --radius: 10px;
  --font-size: 16px;
  --font-heading: "Iowan Old Style", "Palatino Linotype", Charter, Georgia, serif;
}

/* The frame */
.brand { font-family: var(--font-heading); min-width: 0 }
.brand span { overflow: hidden; text-overflow: ellipsis; white-space: nowrap }
@media (48rem < width < 66rem) { .shell > header > nav svg { display: none } }
.account { text-decoration: none }
h2 { font-family: var(--font-heading); font-size: 1.25rem }
h1 { font-size: 1.9rem; overflow-wrap: anywhere }
dialog :is(h2, p) { overflow-wrap: anywhere }
[role=alertdialog] p { max-height: 35dvh; overflow-y: auto }  /* A long quote leaves its question in view. */
.with-aside { display: flex; flex-wrap: wrap; align-items: start; gap: 2rem }
.with-aside > :first-child { flex: 99 1 32rem; min-width: 0 }
.with-aside > :last-child { flex: 1 1 21rem }

.seal {
  display: grid;
  place-items: center;
  width: 3.5rem;
  height: 3.5rem;
  border-radius: 50%;
  color: var(--primary-foreground);
  background: var(--primary);
}
.seal svg { width: 2rem; height: 2rem }

/* How an answer stands. Its card, badge and bar all take their color from this. */
.is-fresh { --mark: var(--success-mark); --ink: var(--success); --wash: var(--success-soft) }
.is-expiring { --mark: var(--warning-mark); --ink: var(--warning); --wash: var(--warning-soft) }
.is-expired { --mark: #d4644e; --ink: var(--destructive); --wash: var(--destructive-soft) }
.is-unfit { --mark: var(--chart-1); --ink: var(--primary-text); --wash: var(--selected) }
.is-blank { --mark: var(--input); --ink: var(--muted-foreground); --wash: var(--secondary) }
.standing { color: var(--ink); background: var(--wash) }
.bar { display: flex; height: 6px; border-radius: 1rem; overflow: hidden; background: var(--accent) }
.bar > span { background: var(--mark) }

/* A member's details */
.short-form { --gap: 1.25rem; width: 100%; max-width: 38rem; margin-inline: auto }
.short-form form { max-width: none }
.entries {
  display: grid;
  grid-template-columns: repeat(auto-fill, minmax(min(100%, 22rem), 1fr));
  gap: 1rem;
  padding: 0;
  list-style: none;
}
.entries:empty { display: none }
.entry { display: flex; flex-direction: column; gap: .875rem }
.entry button { min-height: 2.6rem; padding-inline: .9rem }
.entry > header { display: grid; grid-template-columns: 1fr auto; align-items: start; margin: 0 }
.entry h2 { overflow-wrap: anywhere }
.entry hgroup p { font-size: .875rem }
.reply { flex: 1; font-size: 1.15rem; white-space: pre-line; overflow-wrap: anywhere }
.reply-field { display: grid; gap: .5rem; padding: 0; border: 0 }
.shelf-life { display: flex; flex-wrap: wrap; justify-content: space-between; gap: .35rem }
.shelf-life .bar { width: 100% }
.shelf-life .bar > span { min-width: 6px }
.shelf-life small { color: var(--muted-foreground) }
.progress { text-align: center; font-weight: 600 }
.privacy { text-align: center; font-size: .875rem }
.privacy svg { display: inline; margin-inline-end: .4rem; vertical-align: -.15em }
.all-done { display: grid; justify-items: center; gap: .75rem; padding-block: 2rem; text-align: center }
.all-done > *, .totals > * { margin: 0 }
.all-done .seal { color: var(--success); background: var(--success-soft); border: 2px solid }
.early-check {
  display: flex;
  align-items: center;
  gap: .875rem;
  padding: .875rem 1.25rem;
  border-radius: var(--radius);
  background: var(--wash);
}
.early-check > svg { flex: none; width: 1.5rem; height: 1.5rem; color: var(--ink) }
.early-check > div { display: grid; flex: 1; overflow-wrap: anywhere }
.event-name { display: flex; align-items: center; gap: .5rem; font-weight: 600; overflow-wrap: anywhere }
.event-name svg { flex: none }

/* The overview */
.events button { max-width: 100%; border-radius: 2rem; white-space: normal }
.events [aria-pressed=true] { color: var(--primary-foreground); background: var(--primary) }
.event-editor { width: 34rem; --column-width: 10rem }
.event-date { width: 11rem }
.summary { display: flex; flex-wrap: wrap; align-items: center; gap: 1.25rem 3rem }
.totals { display: grid; gap: .25rem; flex: 0 1 15rem }
.totals > :first-child { font-family: var(--font-heading); font-size: 1.4rem }
.totals strong { font-size: 3.5rem; line-height: 1.1 }
.detail-bars {
  display: grid;
  flex: 1 1 20rem;
  grid-template-columns: fit-content(45%) 1fr;
  align-items: center;
  gap: .4rem 1rem;
  font-size: .9rem;
  overflow-wrap: anywhere;
}
.detail-bars .bar { gap: 2px; height: auto; border-radius: 5px; background: none }
.detail-bars .bar > span {
  flex-basis: 0;
  min-width: fit-content;
  border-bottom: 3px solid var(--mark);
  color: var(--ink);
  background: var(--wash);
  font-weight: 600;
  text-align: center;
  white-space: nowrap;
}
.legend { --gap: .25rem .75rem; grid-column: 1 / -1; justify-content: end; margin-top: .25rem }
.legend small { font-size: .8rem }
.legend small::before { content: "● "; color: var(--mark) }
.person { display: flex; align-items: center; gap: .6rem; padding-block: .3rem }
.person > div { display: grid; white-space: normal }
.person a:not(:hover) { text-decoration: none }
.chips { display: flex; flex-wrap: wrap; gap: .3rem; padding-block: .3rem }
.chips .badge { display: inline; height: auto; font-weight: 400; white-space: normal }
.chips b { font-weight: 600 }

/* An event's sheet. Its marks are boxed words, so that they need no color. */
.event-sheet { width: 100%; max-width: 48rem; margin-inline: auto; overflow-wrap: anywhere }
.event-sheet hgroup { margin-block: 1.25rem }
.event-sheet hgroup p { color: inherit }
.event-sheet section { padding-block: .75rem; border-top: 1px solid; break-inside: avoid }
.event-sheet .who { display: flex; flex-wrap: wrap; align-items: baseline; gap: 0 .6rem; break-after: avoid }
.event-sheet h2 { margin: 0 }
.event-sheet dl { display: block; margin: 0 }
.event-sheet dl > div { display: grid; gap: 0 1rem; margin-top: .4rem; break-inside: avoid }
@media (width > 32rem) { .event-sheet dl > div { grid-template-columns: 1fr 3fr } }
.event-sheet dt { color: var(--muted-foreground) }
.event-sheet dd { margin: 0 }
.event-sheet dd span { margin-inline-end: .25rem; white-space: pre-line }
.event-sheet dd strong {
  display: inline-block;
  padding-inline: .4rem;
  border: 1px solid;
  border-radius: 4px;
  font-size: .85rem;
}
.event-sheet section > p { margin: .4rem 0 0; font-size: .9rem }
@media print {
  .screen-only, .shell:has(.event-sheet) > header { display: none }
  .event-sheet { max-width: none }
  .event-sheet dt { color: inherit }
  .event-sheet hgroup { margin-top: 0 }
}

/* Setup */
.detail { display: flex; flex: 1; align-items: center; gap: .5rem; min-width: 0; min-height: 3.5rem }
.detail > div { display: grid; flex: 1; min-width: 0; overflow-wrap: anywhere }
[role=combobox] { width: 100% }
.detail-editor { width: 34rem }

/* Signing in */
.lobby { width: 100%; max-width: 28rem; margin-inline: auto; padding: 10vh 1rem }
.sign-in { width: 100%; max-width: 26rem; margin-inline: auto; padding: 2rem }
.signed-out { visibility: hidden }
.sign-in-again { width: 28rem; border: 0; background: none; box-shadow: none }
.sign-in-again[open] { display: grid; gap: 1rem }
.sign-in-again > .row { order: -1 }
.sign-in-again::backdrop { background: var(--background) }
