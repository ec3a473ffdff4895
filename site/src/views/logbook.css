.outcome { margin: 2px 0 14px; color: var(--pencil); font-size: 15px }
blockquote { margin: 0 0 16px; padding: 12px 18px; border: 0; background: #ffe1e6; color: var(--ink); font: italic 18px/1.4 var(--serif); rotate: -0.4deg; box-shadow: var(--cast) }

.finds { display: grid; grid-template-columns: repeat(auto-fit, minmax(130px, 1fr)); gap: 14px }
.finds li { margin: 0 }
.finds b { font: 17px var(--serif) }
.finds p { font-size: 13px; line-height: 1.35; color: var(--pencil) }
.portrait, .blank { display: grid; place-items: center; width: 100%; height: 112px; margin-bottom: 6px; border-radius: 3px }
.portrait { background: #1d4b73; stroke-linecap: round; stroke-linejoin: round }
.blank { border: 2px dashed #dfd2b8 }
.keepsakes { margin-top: 14px }
.keepsakes .portrait { background: #4a2c5a }

.letter { margin-bottom: 8px; padding: 10px clamp(14px, 3vw, 30px); background: white; font: italic 18px/1.45 var(--serif); rotate: 0.4deg; box-shadow: var(--cast) }
.letter p { margin: 12px 0 }

.bar { display: flex; height: 16px; border: 1px solid var(--pencil) }
.bar span { background: var(--plumage) }
.shares { display: flex; flex-wrap: wrap; gap: 2px 16px; margin-top: 6px; font-size: 13px }
.shares li { margin: 0 }
.shares li::before { content: ""; display: inline-block; width: 10px; height: 10px; margin-right: 5px; border: 1px solid var(--pencil); background: var(--plumage) }

/* "Back to the chart" is at the right, and is the first that Tab reaches. */
footer.choices { gap: 8px }
.choices .primary { order: 1 }
