.handful { position: absolute; top: 84px; left: 14px; display: grid; place-content: center; gap: 0; width: 92px; height: 58px; padding: 0; border: 0; border-radius: 4px; background: var(--paper); color: var(--ink); box-shadow: var(--cast); touch-action: manipulation }
.handful:hover { background: white }
.handful small { font-size: 11px; letter-spacing: 0.08em; text-transform: uppercase; color: var(--pencil) }
.handful span { display: flex; align-items: center; justify-content: center; gap: 3px; font: 26px/1.15 var(--serif); font-variant-numeric: lining-nums tabular-nums }

.dive-again { position: absolute; top: 64px; right: 14px; height: 44px; border: 0; background: var(--paper); color: var(--ink); box-shadow: var(--cast); touch-action: manipulation }
.dive-again:enabled:hover { background: white }
.dive-again:disabled { outline: 2px dashed var(--pencil); outline-offset: -2px; color: var(--pencil); opacity: 1 }

.byway-button { position: absolute; z-index: 1; left: max(6px, var(--x) - var(--width) / 2); translate: 0 -50%; --width: 156px; display: grid; place-content: center; gap: 0; width: var(--width); height: 58px; padding: 0; border: 2px solid var(--ink); border-radius: 4px; background: var(--paper); color: var(--ink); box-shadow: var(--cast); white-space: nowrap; touch-action: manipulation }
.byway-button span { font: 21px/1.15 var(--serif) }
.byway-button small { font-size: 14px; line-height: 1.2; color: inherit }
.byway-button.beckoning { background: #ffc2d4 }
.byway-button:enabled:hover { background: white }
.byway-button:disabled { border: 2px dashed var(--pencil); background: var(--paper); color: var(--pencil); opacity: 1 }

@media (max-width: 940px), (max-height: 520px) {
  .handful small { font-size: 9px }
  .handful span { font-size: 18px }
  .handful { top: 62px; width: 60px; height: 49px }
  .byway-button { --width: 106px; height: 44px }
  .byway-button span { font-size: 16px }
  .byway-button small { font-size: 11px }
}

/* On a phone it's in the open water at the left, where a slip from another button won't end a dive. */
@media (max-width: 660px), (max-height: 520px) {
  .dive-again { top: 50%; right: auto; left: 14px; translate: 0 -50%; flex-direction: column; gap: 2px; width: 48px; height: 52px; padding: 0; font-size: 12px; line-height: 1; white-space: normal }
}
