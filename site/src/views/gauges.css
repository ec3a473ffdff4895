.gauges { position: absolute; top: 14px; left: 14px; display: flex; gap: 6px; padding: 8px 8px 6px 16px; pointer-events: none }
.gauges div { min-width: 62px; white-space: nowrap }
.gauges dt { font-size: 11px; letter-spacing: 0.08em; text-transform: uppercase; color: var(--pencil) }
.gauges dd { font: 26px/1.15 var(--serif); font-variant-numeric: lining-nums tabular-nums }
.alarming dd { color: var(--red); font-weight: bold }

@media (max-width: 940px), (max-height: 520px) {
  .gauges { gap: 0; padding: 4px 2px 2px 10px }
  .gauges div { min-width: 45px }
  .gauges dt { font-size: 9px }
  .gauges dd { font-size: 18px }
}

@media (max-width: 340px) {
  .gauges div { min-width: 40px }
}
