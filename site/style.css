@import "stet/look";

@palette { color: #c8402f; gray: warm }

:root {
  --paper: #fff6e3;
  --ink: #1f2145;
  --pencil: #5d5870;
  --red: #c8402f;
  --serif: "Iowan Old Style", "Palatino Linotype", Palatino, Georgia, serif;
  --font-heading: var(--serif);
  --cast: 3px 4px 0 rgb(12 14 40 / 0.24);
}

/* These are the colours that art/colour.stet gives the birds. */
.in-chest { --plumage: #fff6e3 }
.in-legs { --plumage: #ffc94d }
.in-fingers { --plumage: #b5e86b }
.in-eyes { --plumage: #6fe6e0 }
.in-ears { --plumage: #c7b2ff }
.in-memory { --plumage: #ff9fbd }

main { position: fixed; inset: 0; overflow: hidden; background: #2b7f93; color: var(--ink); user-select: none }
main::after { content: ""; position: absolute; inset: 0; background: url(/grain.svg); pointer-events: none; will-change: transform }
p, dl, dd, ul, ol, h1, h2, h3 { margin: 0 }
ul, ol { padding: 0; list-style: none }
canvas { position: absolute; inset: 0; width: 100%; height: 100%; touch-action: none; outline: none }
canvas.herding { cursor: none }

/* The sea fills the window in a dive, so it has to take the pinch that undoes a zoom. */
canvas.zoomed { touch-action: pinch-zoom }

/* A second finger on a button is no part of such a pinch, which would open the hand. */
main.holding button { touch-action: none }

.slip, .tools { z-index: 1 }
.slip { background: var(--paper); border-radius: 4px; box-shadow: var(--cast) }

.tools { position: absolute; top: 14px; right: 14px; display: flex; gap: 8px }
.tools button { height: 40px; min-width: 40px; border: 0; border-radius: 4px; background: var(--paper); color: var(--ink); box-shadow: var(--cast) }
.tools button:hover { background: white }

.mark { display: grid; place-items: center; width: 22px; height: 22px; border-radius: 50%; border: 2px solid var(--plumage); background: var(--paper); color: var(--pencil) }
.mark.parcel { border-radius: 4px }
.mark svg { width: 12px; height: 12px }
.mark.done { background: var(--plumage); border-color: var(--ink); color: var(--ink) }

dialog.book[open] { display: block; width: 740px; max-width: calc(100% - 20px); padding: 22px clamp(14px, 3vw, 28px) 0; border: 0; border-radius: 4px; background: var(--paper); color: var(--ink); box-shadow: var(--cast); user-select: text }
.book::backdrop { background: rgb(12 14 40 / 0.35); backdrop-filter: none }
.book h2 { font: 32px/1.15 var(--serif); outline: none }
.book h3 { margin: 20px 0 8px; font: 21px var(--serif) }
.book footer { position: sticky; bottom: 0; display: flex; justify-content: end; margin: 0; padding: 12px 0 18px; border: 0; background: var(--paper) }

@media (max-width: 660px) {
  .tools { gap: 5px }
  .tools button { min-width: 34px; padding: 0 }
  .tools span { display: none }
}
