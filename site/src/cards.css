h2 { margin: 0; font: 600 0.72rem/1.4 var(--font-sans); letter-spacing: 0.13em; text-transform: uppercase; }

.case {
  padding: 0.85rem 1rem;
  color: #2b2620;
  background: linear-gradient(160deg, #ead9b0, #cdb98d);
  border-radius: 3px;
  box-shadow: 5px 9px 18px #000a;
  rotate: 0.6deg;
  overflow-wrap: anywhere;
}
.case h2 { color: #7c1f1a; padding-bottom: 0.35rem; border-bottom: 1px solid #7c1f1a88; }
.case p { margin: 0.45rem 0 0; font: italic 0.88rem/1.3 var(--font-heading); }
.case .verdict { font-weight: 700; }
.case ol { margin: 0.4rem 0 0; padding: 0; list-style: none; }
.case li { display: flex; gap: 0.5rem; justify-content: space-between; align-items: baseline; margin: 0; padding: 0.22rem 0; border-bottom: 1px solid #4a6a8040; }
.case small { flex: none; font-size: 0.66rem; color: #5c5040; }

.transcript { font: 0.78rem/1.3 ui-monospace, monospace; }
.drawing .transcript::before { content: "sketch: "; color: #5c5040; }
.read { animation: found 1.6s ease-out; }
.blank { display: inline-block; height: 0.75em; border-radius: 2px; background: #2b26201f; }
.damaged { outline: 2px dashed #8a4b00; outline-offset: -1px; background: #f2a71b; }
.lost { background: repeating-linear-gradient(115deg, #8c1d17 0 2px, #8c1d1740 2px 4px); }

@keyframes found { from { background: #fff3a0; box-shadow: 0 0 0 3px #fff3a0; } }

/* The loupe gives up its height first, so that a short window still shows every card. */
.loupe { flex: 0 1 14rem; min-height: 6.2rem; display: flex; flex-direction: column; overflow: hidden; }
.loupe h2 { display: flex; justify-content: space-between; padding: 0.6rem 1rem 0.45rem; }
.loupe small { font: 0.72rem/1.4 var(--font-sans); letter-spacing: 0; text-transform: none; color: var(--muted-foreground); }
#loupe { flex: 1 1 0; width: 100%; min-height: 0; }

.ledger { padding: 0.7rem 1rem; }
.shares { display: flex; height: 0.45rem; margin: 0.45rem 0; overflow: hidden; border-radius: 1rem; }
.ledger dl { display: grid; grid-template-columns: 1fr 1fr; gap: 0.1rem 1rem; margin: 0; font-size: 0.72rem; }
.ledger dl div { display: flex; justify-content: space-between; }
.ledger dt { color: var(--muted-foreground); font-size: inherit; }
.ledger dt span { display: inline-block; width: 0.5rem; height: 0.5rem; margin-right: 0.3rem; border-radius: 50%; }
.ledger dd { margin: 0; font-variant-numeric: tabular-nums; }

.on-pencil { background: #e0a52e; }
.on-paper { background: #efe6cf; }
.on-finger { background: #d98a70; }
.on-putty { background: #7fa3b8; }
