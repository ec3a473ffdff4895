/* A tag hangs from --x, unless that would put any of it off the screen. A press goes through it
   to the canvas, and tag_at in tags.stet then finds it by its box. */
.tags li { position: absolute; left: var(--x); translate: clamp(6px - var(--x), var(--shift), 100vw - 6px - var(--x) - 100%) -50%; padding: 1px 7px; border-left: 5px solid var(--plumage); border-radius: 2px; background: var(--paper); box-shadow: var(--cast); font-size: clamp(10px, 1.6vmin, 15px); white-space: nowrap; pointer-events: none }
.tags .done { background: var(--plumage) }
.tags .wanted { outline: 3px solid var(--plumage); outline-offset: 2px }

@media (prefers-reduced-motion: no-preference) {
  .tags .wanted { animation: beckon 0.9s infinite alternate }
}
@keyframes beckon { to { outline-offset: 6px; outline-color: transparent } }
