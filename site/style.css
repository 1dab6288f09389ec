@import "stet/look";
@palette { color: #d9a441; gray: warm }

:root { --font-heading: Georgia, "Times New Roman", serif; --font-size: 15px; }

html, body { margin: 0; height: 100%; overflow: hidden; background: #150d08; }

main {
  position: fixed;
  inset: 0;
  display: grid;
  grid-template: "stage cards" minmax(0, 1fr) "toolbar cards" auto / minmax(20rem, 1fr) minmax(0, 21.5rem);
  background: none;
}

#desk { position: absolute; inset: 0; width: 100%; height: 100%; touch-action: none; cursor: pointer; }
#desk.in-hand { cursor: none; }
#desk:focus-visible { outline: none; }
#desk:focus-visible + .stage #page { outline: 2px solid #e0a52e; outline-offset: 2px; }

/* The canvas draws the pad wherever #page is, so this leaves room for its binding and the tools. */
.stage { grid-area: stage; position: relative; container-type: size; display: grid; place-items: center; pointer-events: none; }
#page { position: relative; width: min(83cqw, 113cqh); aspect-ratio: 4 / 3; margin: 4cqh 0 0 11cqw; display: grid; place-items: center; }

.invitation { position: absolute; bottom: 100%; margin: 0; height: 5.2%; translate: 0 -42%; display: grid; place-items: center; font: italic clamp(0.7rem, 1.9cqw, 1.3rem)/1 var(--font-heading); color: #fbe9bd; }

aside { grid-area: cards; position: relative; display: flex; flex-direction: column; gap: 0.7rem; padding: 0.9rem 1rem 0.7rem 0.5rem; overflow: hidden auto; }
aside > header { display: flex; justify-content: space-between; align-items: center; }
h1 { margin: 0; font: italic 1.65rem/1.1 var(--font-heading); color: #f3e3bd; text-shadow: 2px 3px 6px #000; }

/* The card's buttons come from several files. */
.case button { color: inherit; font-size: 0.85rem; border: 1px solid #5c504088; background: #fff6dc55; box-shadow: none; }
.case button:hover { background: #fff6dcaa; }
.case button:is([aria-selected=true], [aria-pressed=true]) { color: #fbe9bd; border-color: #7c1f1a; background: #7c1f1a; }
.case :focus-visible { outline: 2px solid #7c1f1a; outline-offset: 1px; }

dialog:has(dl.shortcuts) { width: min(44rem, 100vw - 2rem); max-width: none; }
dialog h2:focus-visible { outline: none; }
dialog dl.shortcuts { display: grid; grid-template-columns: repeat(auto-fit, minmax(11rem, 1fr)); column-gap: 1.5rem; font-size: 0.85rem; }

.toolbar { grid-area: toolbar; position: relative; }
.toolbar, .loupe, .ledger { border-radius: 0.6rem; background: #17100bdd; box-shadow: 3px 6px 14px #0008; }

@media (max-aspect-ratio: 1 / 1) {
  main { grid-template: "stage" min(84vw, 60vh) "toolbar" auto "cards" minmax(0, 1fr) / minmax(0, 1fr); }
  #page { width: min(96cqw, 113cqh); margin-left: 0; }
  aside { padding: 0.2rem 0.8rem 0.8rem; }
}

/* A window this small can't show everything at once, so its parts are stacked, and it scrolls. The
   toolbar's top stays in sight, to show that there's more. */
@media (width < 568px) and (orientation: landscape), (height < 560px) and (orientation: portrait), (height < 260px) {
  html { overflow: hidden auto; }
  body { overflow: visible; }
  main { position: relative; grid-template: "stage" min(72vw, 82vh) "toolbar" auto "cards" auto / minmax(0, 1fr); }
  #desk { grid-area: stage; mask-image: linear-gradient(to top, transparent, #000 4%); }
  .stage { --pad-width: min(82cqw, 113cqh); }
  #page { width: var(--pad-width); margin-left: 0; }
  .invitation { white-space: nowrap; }
  .toolbar .segmented button { padding-inline: 0.25rem; }
  aside { justify-self: center; width: min(100%, 36rem); padding: 0.2rem 0.8rem 0.8rem; }

  /* The canvas takes a swipe or the wheel for the tool, so these let the desk beside the pad scroll. */
  .stage::before, .stage::after { content: ""; position: absolute; inset-block: 0; width: calc(50% - var(--pad-width) / 2); pointer-events: auto; }
  .stage::before { left: 0; }
  .stage::after { right: 0; }
}
