.toolbar { display: flex; flex-wrap: wrap; gap: 0.4rem 0.9rem; align-items: center; justify-content: center; justify-self: center; max-width: 100%; margin: 0 0.5rem 0.7rem; padding: 0.45rem 0.7rem; }
.actions { display: flex; gap: 0.1rem; }

.pressure { display: flex; gap: 0.6rem; align-items: center; }
.pressure output { width: 4.2em; font-size: 0.85rem; }
.crushing output { color: #ff8a7a; font-weight: 700; }

/* The track turns red where the paper starts to give. */
.pressure input { appearance: none; width: 8rem; height: 1.8rem; min-height: 0; padding: 0; border: 0; background: linear-gradient(90deg, #efe6cf, #6f6a62 var(--safe), #c8402f var(--safe)) center / 100% 0.35rem no-repeat; }
.pressure input::-webkit-slider-runnable-track { height: 1.1rem; background: none; }
.pressure input::-moz-range-track { background: none; }
.pressure input::-webkit-slider-thumb { appearance: none; width: 1.1rem; height: 1.1rem; margin: 0; border: 2px solid #1a120c; border-radius: 50%; background: #e0a52e; box-shadow: none; }
.pressure input::-moz-range-thumb { border: 2px solid #1a120c; border-radius: 50%; background: #e0a52e; box-shadow: none; }

/* At full size, one row needs about 875px with a touch screen's larger buttons, and the cards beside
   it take 344px. A narrower window tightens the row, to put off wrapping it. */
@media (max-width: 1220px) {
  .toolbar { column-gap: 0.4rem; padding-inline: 0.45rem; }
  .pressure { gap: 0.35rem; }
  .pressure input { width: 6.5rem; }
  .actions { gap: 0; }
  .roomy { display: none; }
}

/* The four tools can't wrap, and with a touch screen they only just fit in 360px. So they're squeezed
   in an upright window that's any narrower, and in a wide one that leaves about that beside the cards. */
@media (max-width: 359px), (max-width: 720px) and (orientation: landscape) {
  .toolbar { column-gap: 0; }
  .segmented button { padding-inline: 0.35rem; }
  .pressure input { width: 5.5rem; }
}
