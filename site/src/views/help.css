p, .uses { margin: 12px 0; font-size: 15px; color: var(--ink) }
.uses { display: grid; grid-template-columns: auto 1fr; align-items: baseline; gap: 6px 12px }
dt { margin: 0; padding: 1px 10px; border: 1px solid #dfd2b8; background: var(--plumage); color: var(--ink); text-align: center }
