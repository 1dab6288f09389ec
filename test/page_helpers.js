// The names that a script's steps can use in the page. `Tab.run` in harness.py puts these first.

// ## Reading the page

const find = selector => document.querySelector(selector)
const button = name => [...document.querySelectorAll("button")].find(
  it => (it.ariaLabel ?? it.textContent) === name
)
const slider = () => find("input[type=range]")
const heading = () => find(".case h2").textContent
const verdict = () => find(".verdict").textContent

// The graphite on the pencil, the paper, the finger and the putty. It's empty until the first frame.
const ledger = () => [...document.querySelectorAll(".ledger dd")].map(it => it.textContent)
const onPaper = () => ledger()[1]

// ## Waiting

const nextFrame = () => new Promise(requestAnimationFrame)
const until = async condition => {
  while (!condition()) await nextFrame()
}

// The markup follows a handler's changes without waiting for a frame.
const markupDrawn = () => new Promise(done => setTimeout(done))

// The cards are brought up to date by a frame, at most once in 150 ms.
const catchUp = async () => {
  for (let k = 0; k < 3; k++) {
    await new Promise(done => setTimeout(done, 200))
    await nextFrame()
  }
}

// ## Working the page, with places in its cells

const onScreen = (x, y) => {
  const page = find("#page").getBoundingClientRect()
  return [page.x + x * page.width / 800, page.y + y * page.height / 600]
}

// Unlike a `Pointer` in harness.py, this can send many events between two frames.
const send = (type, x, y, pressure, pointerType = "pen", buttonState = {}) => {
  const [clientX, clientY] = onScreen(x, y)
  find("#desk").dispatchEvent(new PointerEvent(type, {
    bubbles: true, pointerId: 1, pointerType, pressure, buttons: pressure ? 1 : 0, ...buttonState,
    clientX, clientY,
  }))
}

const scrub = (left, top, right, bottom, pressure, pointerType) => {
  send("pointerdown", left, top, pressure, pointerType)
  for (let k = 1; k <= 20; k++) {
    send("pointermove", k % 2 ? right : left, top + (bottom - top) * k / 20, pressure, pointerType)
  }
  send("pointerup", left, bottom, 0, pointerType)
}

const draw = corners => {
  corners.forEach(([x, y], k) => send(k ? "pointermove" : "pointerdown", x, y, 0.5, "mouse"))
  send("pointerup", ...corners.at(-1), 0, "mouse")
}

const enter = (field, value) => {
  field.value = value
  field.dispatchEvent(new Event("input", { bubbles: true }))
}

const setPressure = pressure => enter(slider(), pressure)

const type = async (selector, text) => {
  await markupDrawn()
  enter(find(selector), text)
}

const takePen = async () => {
  button("Pen").click()
  await until(() => find("#note"))
}

const finishMystery = async () => {
  button("Pencil").click()
  await until(() => button("Edit"))
}
