# Yesterday's Notepad

A notepad lies on a desk at night. Its top pages have been torn off, but what was written on them
dented the page that's left. Shade it lightly, and the words and drawings come up white. Each of four
pages holds a small mystery, whose last secret is in its faintest note.

    stet run     # serves it at http://127.0.0.1:8080, for a browser that has WebGPU
    stet test

- **The pencil** sheds graphite onto the highest fibers, and wears flat. Turn it for a sharp edge.
- **A finger** pushes graphite into hollows, and **putty** lifts it from the ridges first. Together
  they turn a note dark on white.
- **Pressure** comes from the slider, the wheel, `[` and `]`, or a stylus. A firm hand drowns the faint
  notes, which putty can mend. Pressure in the red flattens them for good.
- **The pen** writes a note of your own. Pick up the pencil, and that sheet is torn off, leaving its
  dents for someone else to find.
- **Watch** hands the tools to a ghost, which works through page after page. It has them when the page
  opens, unless you've asked your browser for reduced motion.

Beside the pad, a card copies down each word that can be read, a loupe shows a slice through the paper
under the tool, and a ledger counts the graphite. Each page comes with a new pencil, a clean finger
and fresh putty. Nothing is saved when you leave.

## The rules

The page is 800 by 600 cells, each with a height and a coat of graphite in whole numbers. Only
site/src/rules/desk.stet can change them, one dab of a tool at a time. These rules are **proved**, for
every page and every dab:

- **Every unit of graphite is on the pencil, the paper, the finger or the putty.** The four always add
  up to what the page's pencil began with, and none is ever negative.
- **The tip marks only cells that are high enough to touch it.** It rests on the highest fibers under
  it, and sinks by a depth that the pressure sets. A cell that it doesn't reach keeps its coat and its
  height, so a deeper dent under its flat stays clean. Each cell that it does reach gets darker, unless
  the cell is full or the pencil runs out.
- **Erasing never restores a flattened dent.** Putty and the finger change no height, and the pencil
  never raises one. At a pressure of 60 or less it changes none.
- A finger darkens only a cell that's under it, and lower than another within three rows and columns.
- Putty darkens nothing, and cleans only the cells that it touches.
- Looking over the page never changes a word that has been read, or given up as crushed.

The proofs take the tip's shape and how far it sinks from press.stet, where they're defined. That file's
tests check them against worked examples.

These are **only tested**:

- That heavy pressure does flatten a dent, that the tip does wear, and that the finger and the putty do
  move graphite.
- Turning notes into dents, and the pointer's path into dabs.
- Judging which words can be read or are crushed. Patient shading reads every note of every story, and
  so does the ghost.
- What's shown. site/src/app.tests opens the page on a GPU, reads the cards, and looks in the picture
  for the pad, shading, dents, scars, ink, each tool, a torn page and the loupe.

A stylus's pressure isn't tested, and the page has only been run on Chromium's software GPU.

## The code

It's all in site/src. The rules run on the CPU, and the GPU draws from a copy of the cells that changed.
There are no images or meshes, and the handwriting is an alphabet of pen strokes.

| Where | What |
|-|-|
| rules/ | the grid, how a tool sits on the paper, and the proved `Desk` |
| writing/ | the alphabet, the sketches and the stories, and the paper that they dent |
| play/ | the hand, the reading of clues, the pen's draft and the ghost |
| draw/ | the shaders, starting from painter.stet |
| app.stet and its neighbors | the markup, the input, and the loop in frames.stet |

It uses Stet's look, icons, dialog, tooltips and shortcuts. It leaves out toasts, which would cover the
desk with news that the card already gives, and zoomable and gestures, which take a drag for panning
where here it shades.
