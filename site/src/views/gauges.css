.gauges, .route, .tags li, .hand-count, .caption { position: absolute; pointer-events: none }

.gauges { top: 14px; left: 14px; display: flex; gap: 6px; padding: 8px 8px 6px 16px }
.gauges div { min-width: 62px; white-space: nowrap }
.gauges dt, .handful small { font-size: 11px; letter-spacing: 0.08em; text-transform: uppercase; color: var(--pencil) }
.gauges dd, .handful span { font: 26px/1.15 var(--serif); font-variant-numeric: lining-nums tabular-nums }
.alarming dd { color: var(--red); font-weight: bold }

.handful { position: absolute; top: 84px; left: 14px; display: grid; place-content: center; gap: 0; width: 92px; height: 58px; padding: 0; border: 0; border-radius: 4px; background: var(--paper); color: var(--ink); box-shadow: var(--cast); touch-action: manipulation }
.handful:hover { background: white }
.handful span { display: flex; align-items: center; justify-content: center; gap: 3px }

.dive-again { position: absolute; top: 64px; right: 14px; height: 44px; border: 0; background: var(--paper); color: var(--ink); box-shadow: var(--cast); touch-action: manipulation }
.dive-again:enabled:hover { background: white }
.dive-again:disabled { outline: 2px dashed var(--pencil); outline-offset: -2px; color: var(--pencil); opacity: 1 }

.byway-button { position: absolute; z-index: 1; left: max(6px, var(--x) - var(--width) / 2); translate: 0 -50%; --width: 156px; display: grid; place-content: center; gap: 0; width: var(--width); height: 58px; padding: 0; border: 2px solid var(--ink); border-radius: 4px; background: var(--paper); color: var(--ink); box-shadow: var(--cast); white-space: nowrap; touch-action: manipulation }
.byway-button span { font: 21px/1.15 var(--serif) }
.byway-button small { font-size: 14px; line-height: 1.2; color: inherit }
.byway-button.beckoning { background: #ffc2d4 }
.byway-button:enabled:hover { background: white }
.byway-button:disabled { border: 2px dashed var(--pencil); background: var(--paper); color: var(--pencil); opacity: 1 }

.route { top: 14px; left: 50%; translate: -50%; width: min(440px, 100% - 640px); padding: 7px 26px 6px 18px }
.route p { font: italic 15px/1.3 var(--serif); text-align: center }
.way { position: relative; height: 4px; margin-top: 13px; background: #dfd2b8 }
.swum { position: absolute; height: 100%; background: var(--red); transition: width 0.4s linear }
.swum::after { content: ""; position: absolute; z-index: 2; top: -3px; right: -5px; width: 10px; height: 10px; rotate: 45deg; background: var(--red) }
.stop { position: absolute; z-index: 1; top: 50%; translate: -50% -50% }
.byways { position: relative; height: 18px; margin-top: 11px }
.byways li { position: absolute; display: flex; align-items: center; justify-content: center; gap: 2px; height: 100%; margin: 0; padding: 0 3px; translate: -50%; border: 1px solid var(--pencil); border-radius: 3px; background: white; font-size: 13px; line-height: 1 }
.byways li::before { content: ""; position: absolute; z-index: -1; bottom: 100%; left: 50%; height: 12px; border-left: 1px solid var(--pencil) }
.byways .done { background: var(--plumage) }
.byways .entered { width: 5.5em; border-color: var(--red); background: white }
.byways span { position: absolute; z-index: -1; left: 0; height: 100%; border-radius: 2px; background: var(--plumage) }

/* A tag hangs from --x, unless that would put any of it off the screen. */
.tags li { left: var(--x); translate: clamp(6px - var(--x), var(--shift), 100vw - 6px - var(--x) - 100%) -50%; padding: 1px 7px; border-left: 5px solid var(--plumage); border-radius: 2px; background: var(--paper); box-shadow: var(--cast); font-size: clamp(10px, 1.6vmin, 15px); white-space: nowrap }
.tags .done { background: var(--plumage) }
.tags .wanted { outline: 3px solid var(--plumage); outline-offset: 2px }

/* It rides above the hand, where a finger won't hide it, and stays on the screen. */
.hand-count { z-index: 1; left: clamp(20px, var(--x), 100% - 20px); top: clamp(16px, var(--y) - max(48px, 9vmin), 100% - 16px); translate: -50% -50%; min-width: 34px; border: 2px solid var(--paper); border-radius: 14px; background: var(--ink); color: var(--paper); font-size: 15px; font-weight: bold; line-height: 22px; text-align: center }

.caption { bottom: 16px; left: 50%; translate: -50%; width: max-content; max-width: calc(100% - 28px); padding: 9px 24px 10px; text-align: center }
.line { font: 21px/1.3 var(--serif) }
.advice { font-size: 15px; color: var(--pencil) }
.recalling { background: #ffe1e6; padding-block: 18px }
.recalling .line { font-size: 24px; font-style: italic }

@media (prefers-reduced-motion: no-preference) {
  .tags .wanted { animation: beckon 0.9s infinite alternate }
}
@keyframes beckon { to { outline-offset: 6px; outline-color: transparent } }

@media (max-width: 940px), (max-height: 520px) {
  .gauges { gap: 0; padding: 4px 2px 2px 10px }
  .gauges div { min-width: 45px }
  .gauges dt, .handful small { font-size: 9px }
  .gauges dd, .handful span { font-size: 18px }
  .handful { top: 62px; width: 60px; height: 49px }
  .byway-button { --width: 106px; height: 44px }
  .byway-button span { font-size: 16px }
  .byway-button small { font-size: 11px }
  .route { width: calc(100% - 450px); max-width: 440px; padding-block: 1px 2px }
  .route p { font-size: 13px; line-height: 15px; white-space: nowrap }
  .way { margin-top: 7px }
  .stop { zoom: 0.75 }
  .byways { height: 13px; margin-top: 7px }
  .byways li { font-size: 11px }
  .byways li::before { height: 8px }
  .caption { bottom: 8px; padding: 5px 12px }
  .line, .recalling .line { font-size: 16px }
  .advice { font-size: 13px }
}

@media (max-width: 660px) {
  .route { top: 62px; left: 80px; translate: none; width: calc(100% - 94px) }
}

/* On a phone it's in the open water at the left, where a slip from another button won't end a dive. */
@media (max-width: 660px), (max-height: 520px) {
  .dive-again { top: 50%; right: auto; left: 14px; translate: 0 -50%; flex-direction: column; gap: 2px; width: 48px; height: 52px; padding: 0; font-size: 12px; line-height: 1; white-space: normal }
}

@media (max-width: 340px) {
  .gauges div { min-width: 40px }
}

@media (min-width: 540px) and (max-height: 520px) {
  .route { top: 4px }
}

/* On a small phone that's held sideways, a second row would cover her head. */
@media (min-width: 540px) and (max-width: 660px) and (max-height: 520px) {
  .route { left: 214px; translate: none; width: calc(100% - 348px); padding-inline: 12px 16px }
  .route p { font-size: 12px }
}
