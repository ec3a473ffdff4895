.route { position: absolute; top: 14px; left: 50%; translate: -50%; width: min(440px, 100% - 640px); padding: 7px 26px 6px 18px; pointer-events: none }
.route p { font: italic 15px/1.3 var(--serif); text-align: center }
.way { position: relative; height: 4px; margin-top: 13px; background: #dfd2b8 }
.swum { position: absolute; height: 100%; background: var(--red); transition: width 0.4s linear }
.swum::after { content: ""; position: absolute; z-index: 2; top: -3px; right: -5px; width: 10px; height: 10px; rotate: 45deg; background: var(--red) }
.stop { position: absolute; z-index: 1; top: 50%; translate: -50% -50% }
.byways { position: relative; height: 18px; margin-top: 11px }
.byways li { position: absolute; display: flex; align-items: center; justify-content: center; gap: 2px; height: 100%; margin: 0; padding: 0 3px; translate: -50%; border: 1px solid var(--pencil); border-radius: 3px; background: white; font-size: 13px; line-height: 1 }
.byways li::before { content: ""; position: absolute; z-index: -1; bottom: 100%; left: 50%; height: 12px; border-left: 1px solid var(--pencil) }
.byways .done { background: var(--plumage) }
.byways .entered { width: 5.5em; border-color: var(--red); background: white }
.byways span { position: absolute; z-index: -1; left: 0; height: 100%; border-radius: 2px; background: var(--plumage) }

@media (max-width: 940px), (max-height: 520px) {
  .route { width: calc(100% - 450px); max-width: 440px; padding-block: 1px 2px }
  .route p { font-size: 13px; line-height: 15px; white-space: nowrap }
  .way { margin-top: 7px }
  .stop { zoom: 0.75 }
  .byways { height: 13px; margin-top: 7px }
  .byways li { font-size: 11px }
  .byways li::before { height: 8px }
}

@media (max-width: 660px) {
  .route { top: 62px; left: 80px; translate: none; width: calc(100% - 94px) }
}

@media (min-width: 540px) and (max-height: 520px) {
  .route { top: 4px }
}

/* On a small phone that's held sideways, a second row would cover her head. */
@media (min-width: 540px) and (max-width: 660px) and (max-height: 520px) {
  .route { left: 214px; translate: none; width: calc(100% - 348px); padding-inline: 12px 16px }
  .route p { font-size: 12px }
}
