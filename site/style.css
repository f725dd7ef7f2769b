@import "stet/look";

/* Fountain-pen blue on warm paper, like a club's box of index cards. */
@palette { color: #27548a; gray: warm }

:root {
  --radius: 10px;
  --font-size: 16px;
  --font-heading: "Iowan Old Style", "Palatino Linotype", Charter, Georgia, serif;
}

/* The frame */
body, .shell { background: light-dark(#faf8f3, #161412) }
.brand { font-family: var(--font-heading); min-width: 0 }
.brand span { overflow: hidden; text-overflow: ellipsis; white-space: nowrap }
.account { text-decoration: none }
h1 { font-size: 1.9rem; overflow-wrap: anywhere }

.seal {
  display: grid;
  place-items: center;
  width: 3.5rem;
  height: 3.5rem;
  border-radius: 50%;
  color: var(--primary-foreground);
  background: var(--primary);
}
.seal svg { width: 2rem; height: 2rem }

/* Setup */
.detail { display: flex; flex: 1; align-items: center; gap: .5rem; min-width: 0 }
.detail > div { display: grid; flex: 1; min-width: 0; overflow-wrap: anywhere }
.detail-editor { width: 34rem }

/* Signing in */
.lobby { padding-top: 10vh }
.sign-in { width: 100%; max-width: 26rem; margin-inline: auto; padding: 2rem }
.signed-out { visibility: hidden }
.sign-in-again { width: 28rem; border: 0; background: none; box-shadow: none }
.sign-in-again[open] { display: grid; gap: 1rem }
.sign-in-again > .row { order: -1 }
.sign-in-again::backdrop { background: var(--background) }
