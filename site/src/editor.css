.editor, .editor [role=tabpanel] { display: grid; grid-template-columns: minmax(0, 1fr); gap: 0.35rem; }
.editor { margin-top: 0.5rem; color-scheme: light; }
.editor [role=tabpanel] { margin: 0 0 0.2rem; padding: 0.15rem 0 0.6rem; border-bottom: 1px solid #7c1f1a88; }

.sheets { display: flex; flex-wrap: wrap; gap: 0.3rem; align-items: center; }
.sheets [role=tablist] { flex: 1 0 auto; gap: 0; margin: 0; border: 0; box-shadow: none; }
.case .sheets [role=tab] { min-width: 1.9rem; margin: 0; padding: 0; justify-content: center; border-radius: 0.35rem 0.35rem 0 0; font-weight: 600; }
.case .sheets [role=tab][aria-selected=true] { color: #fbe9bd; border-color: #7c1f1a; background: #7c1f1a; }
.editor button { padding-inline: 0.5rem; }

.typed { display: grid; grid-template-columns: 3.4rem minmax(0, 1fr); align-items: baseline; }
.editor label { font-size: 0.75rem; font-weight: 600; color: #5c5040; }
.editor :is(textarea, input) { min-height: 0; padding: 0.2rem 0.35rem; color: #14245c; border: 0; border-bottom: 1px solid #4a6a80; border-radius: 2px 2px 0 0; background: #fff6dc66; box-shadow: none; }
.editor textarea { font-family: var(--font-heading); line-height: 1.25; resize: none; }
.editor ::placeholder { color: #6b5e49; font-style: italic; }
.editor [aria-invalid=true] { border-color: #8c1d17; background: #f6c9b4; }
.case .refusal { grid-column: 2; margin: 0; font: 600 0.78rem/1.3 var(--font-sans); color: #7c1f1a; }

.start { display: flex; flex-wrap: wrap; gap: 0.3rem 0.5rem; align-items: center; }
.start label { display: flex; gap: 0.3rem; align-items: baseline; }
.start input { width: 3.7rem; }
