.editor, .fields { display: grid; grid-template-columns: minmax(0, 1fr); gap: 0.35rem; }
.editor { margin-top: 0.5rem; color-scheme: light; }
.fields { margin: 0 0 0.2rem; padding: 0.15rem 0 0.6rem; border-bottom: 1px solid #7c1f1a88; }

.sheets { display: flex; flex-wrap: wrap; gap: 0.3rem; align-items: center; }
.sheets button { padding-inline: 0.5rem; }
.sheets :global([role=tablist]) { flex: 1 0 auto; gap: 2px; margin: 0; border: 0; box-shadow: none; }
.sheets :global([role=tab]) { min-width: 1.7rem; margin: 0; padding: 0; justify-content: center; border-radius: 0.4rem 0.4rem 0 0; font-weight: 600; }

.typed { display: grid; grid-template-columns: 3.4rem minmax(0, 1fr); align-items: baseline; }
label { font-size: 0.75rem; font-weight: 600; color: #5c5040; }
textarea, input { min-height: 0; padding: 0.2rem 0.35rem; font: 1rem/1.25 var(--font-heading); color: #14245c; border: 0; border-bottom: 1px solid #4a6a80; border-radius: 2px 2px 0 0; background: #fff6dc66; box-shadow: none; resize: none; }
textarea::placeholder { color: #6b5e49; font-style: italic; }
textarea[aria-invalid=true] { border-color: #8c1d17; background: #f6c9b4; }
.refusal { grid-column: 2; margin: 0; font-size: 0.8rem; font-weight: 600; color: #7c1f1a; }

.start { display: flex; flex-wrap: wrap; gap: 0.3rem 0.5rem; align-items: center; }
.start label { display: flex; gap: 0.3rem; align-items: baseline; }
.start label:first-child span { width: 3.1rem; }
.start input { width: 3.7rem; }
.start button { margin-left: auto; }

.caret { position: absolute; width: 1.2%; height: 5.8%; translate: 0 -100%; border: solid #14245c88; border-width: 0 0 2px 2px; }

/* A phone zooms in on a field whose text is any smaller. */
@media (pointer: coarse) { textarea, input { font-size: 16px; } }
