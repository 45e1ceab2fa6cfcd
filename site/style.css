@import "stet/look";

@palette { color: #3b4fb8; gray: warm; buttons: ink }

:root {
  --font-heading: "Iowan Old Style", Charter, "Bitstream Charter", Georgia, "Liberation Serif", serif;
  --font-size: 15px;
}

/* Each wording has a color of its own. */
.side-a { --side: light-dark(#3b4fb8, #9aa9ff); --side-soft: light-dark(#e3e7fb, #2b3260) }
.side-b { --side: light-dark(#b9500f, #ffab70); --side-soft: light-dark(#fde7d5, #532e15) }

h1, h2 { font-family: var(--font-heading); overflow-wrap: anywhere }
hgroup { overflow-wrap: anywhere }
h1 { font-size: 2rem; line-height: 1.15 }
h2 { font-size: 1.3rem }
.row-link { font-weight: 600 }
.own-name { max-width: 12rem; overflow: hidden; text-overflow: ellipsis; white-space: nowrap }
.small-form { max-width: 28rem }

/* A browser would give each line of a textarea its own direction, but a wording has just one. */
textarea[dir=auto] { unicode-bidi: isolate }
/* Stet draws these, so they can't say dir="auto". */
input[type=search], .table-choices span, dd { unicode-bidi: plaintext }

.brand { display: flex; align-items: center; gap: .5rem; color: inherit; text-decoration: none; font: 700 1.1rem var(--font-heading) }
.brand svg { width: 1.9rem; height: 1.9rem }
.brand path { fill: var(--side) }

.sign-in { width: 100%; max-width: 24rem; margin-inline: auto }
.signed-out { visibility: hidden }
.sign-in-again { width: 26rem; border: 0; background: none; box-shadow: none }
.sign-in-again[open] { display: grid; gap: 1rem }
.sign-in-again > .row { order: -1 }
.sign-in-again::backdrop { background: var(--background) }
fieldset[name=code] { display: contents }

/* Something about each side, side by side. */
.pair { display: grid; grid-template-columns: repeat(auto-fit, minmax(min(17rem, 100%), 1fr)); gap: 1rem; width: 100% }
.wording { display: flex; flex-direction: column; gap: .75rem; padding: 1.1rem 1.25rem; border: 1px solid var(--border); border-top: 3px solid var(--side); border-radius: var(--radius); background: var(--card) }
.side-label { color: var(--side); font-size: .8rem; font-weight: 700; letter-spacing: .05em; text-transform: uppercase }
