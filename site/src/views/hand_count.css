/* It rides above the hand, where a finger won't hide it, and stays on the screen. */
.hand-count { position: absolute; z-index: 1; left: clamp(20px, var(--x), 100% - 20px); top: clamp(16px, var(--y) - max(48px, 9vmin), 100% - 16px); translate: -50% -50%; min-width: 34px; border: 2px solid var(--paper); border-radius: 14px; background: var(--ink); color: var(--paper); font-size: 15px; font-weight: bold; line-height: 22px; text-align: center; pointer-events: none }
