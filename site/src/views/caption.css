.caption { position: absolute; bottom: 16px; left: 50%; translate: -50%; width: max-content; max-width: calc(100% - 28px); padding: 9px 24px 10px; text-align: center; pointer-events: none }
.line { font: 21px/1.3 var(--serif) }
.advice { font-size: 15px; color: var(--pencil) }
.recalling { background: #ffe1e6; padding-block: 18px }
.recalling .line { font-size: 24px; font-style: italic }

@media (max-width: 940px), (max-height: 520px) {
  .caption { bottom: 8px; padding: 5px 12px }
  .line, .recalling .line { font-size: 16px }
  .advice { font-size: 13px }
}
