hgroup { position: absolute; top: 4.5vh; left: 4vw; width: min(40vw, max(62vh, 340px)); pointer-events: none }
h1 { font: min(5vw, 8vh)/0.98 var(--serif); letter-spacing: -0.02em; color: var(--ink) }
h1 em { display: block; color: var(--red) }
hgroup p { margin-top: 0.7em; font: max(13px, min(1.45vw, 2.4vh))/1.35 var(--serif); color: var(--ink) }

.chart { position: absolute; bottom: 18px; left: 50%; translate: -50%; width: min(960px, 100% - 28px); padding: 12px 14px 14px }
.warning { margin: 0 6px 6px; color: var(--red); font-size: 14px; font-weight: bold; line-height: 1.2 }
ol { display: grid; grid-template-columns: repeat(5, 1fr); gap: 8px }
.place { position: relative; display: grid; gap: 2px; justify-content: start; width: 100%; height: 100%; padding: 7px 11px 9px; border: 2px dashed #dfd2b8; border-radius: 4px; text-align: start }
.place:enabled:hover { background: white }
.place[aria-pressed="true"] { border: 2px solid var(--red); background: white }
.name { font: 17px/1.15 var(--serif) }
.marks { display: flex; flex-wrap: wrap; align-items: center; gap: 3px; min-height: 24px }
.parcels { position: absolute; top: 4px; right: 4px; display: flex; gap: 3px }
small { color: var(--pencil) }

.setting-off { display: flex; align-items: center; justify-content: space-between; gap: 14px; margin: 12px 0 0 6px }
q { display: block; font: italic 20px/1.2 var(--serif) }
.primary { flex: none; height: 48px; padding-inline: 26px; border-radius: 4px; font-size: 18px; box-shadow: var(--cast) }

@media (max-aspect-ratio: 10/11) {
  hgroup { top: 18px; left: 18px; width: 72vw }
  h1 { font-size: min(9.5vw, 5vh) }
  hgroup p { font-size: max(14px, 1.8vh) }
}

@media (max-width: 820px), (max-height: 520px) {
  .chart { bottom: 8px; padding: 8px }
  ol { gap: 4px }
  .place { padding: 2px 8px }
  .name { font-size: 14px }
  .marks { zoom: 0.8 }
  .setting-off { margin-top: 6px }
  q { font-size: 15px }
  .primary { height: 42px; padding-inline: 14px; font-size: 15px }
}

@media (max-width: 640px) and (orientation: landscape) {
  .place { padding-inline: 4px }
  .marks { zoom: 0.7 }
}

@media (max-width: 640px) and (orientation: portrait) {
  ol { grid-template-columns: 1fr }
  .place { grid-template-columns: 36px 1fr auto; align-items: center; min-height: 32px }
  .parcels { position: static }
}
