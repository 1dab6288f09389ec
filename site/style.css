@import "stet/look";
@palette { color: #d9a441; gray: warm }

html, body { margin: 0; height: 100%; overflow: hidden; background: #150d08; }

main { position: fixed; inset: 0; display: grid; pointer-events: none; }

#desk { position: absolute; inset: 0; width: 100%; height: 100%; touch-action: none; pointer-events: auto; }

/* The canvas draws the page wherever #page is, and its binding just above. */
.stage { position: relative; container-type: size; display: grid; place-items: center; }
#page { width: min(94cqw, 110cqh); aspect-ratio: 4 / 3; margin-top: 4cqh; display: grid; place-items: center; }
