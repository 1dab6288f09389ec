# Yesterday's Notepad

Yesterday's Notepad is a small detective game that runs in a browser. The top pages of a notepad have
been torn off, but what was written on them dented the page that's left. You shade that page lightly
with a pencil, and the words and drawings come up white. Each of four pages holds a small mystery, whose
last secret is in its faintest note. You can also write one of your own, and send it to a friend as a
link.

## Running it

You need Stet, node 22.15 or later, and a browser that has WebGPU. Run this in the project's folder:

    stet run

1. Open http://127.0.0.1:8080. The card beside the pad says "HOTEL MERIDIAN", and has a blank for each
   word that's still hidden.
2. A ghost is already shading the top left of the page. If you've asked your browser for reduced motion,
   it waits until you click the ghost in the toolbar, which is "Watch".
3. Within a few seconds, the card's first row reads "Meet me at the lighthouse, 9 pm".
4. To take over, drag back and forth just below that note, until the paper there is gray. The third row
   then reads "ferry 6:40 two tickets".

## Running the checks

    stet prove --thorough             # proves the claims, in about a minute
    stet test --thorough --scripts    # runs the tests, and the browser scripts in test/
    grade notes                       # lists anything else that would stop a change from landing

.ci/run runs those three. The tests take about a quarter of an hour, and need Python 3 and Chromium,
which is found on the PATH or by CHROME_PATH. While you work, it's quicker to run one file or one
script:

    stet test site/src/play/game.tests
    stet build && SITE=site/tmp/site test/stylus.py

## What is proved, and what is only tested

The game's main rules are proved for every input. Graphite is never made or lost, the tip marks only
what it touches, and flattened paper never rises again. The card reads a word only where graphite shows
it, an undo takes back only the last stroke, your sheets aren't lost unless you agree, and a link reads
back as the mystery that it was given for. Each proved rule below is marked ✓.

Every other rule is only tested, and so is what the proofs take as given:

- **The browser's side:** turning its events into moves, the picture, the cards, the buttons, the
  layout, the address, the clipboard, and that a question appears when it should.
- **The tools:** the tip's shape and how far it sinks, the cells of a disc, spacing dabs along a stroke,
  how much graphite a dab moves, and that a stroke can still be undone later.
- **The paper:** turning notes into dents, finding the paper that a word is judged by, and that patient
  shading, or the ghost, reads every story. A test holds one link's paper fixed, so that a change can't
  spoil links that have been sent.
- **Your work:** noticing that a page has more to read, that a sheet holds ink or typing, or that typing
  must be refused, measuring ink, and that a finished mystery has all that was on its sheets.

Conditions on types, such as a pressure's range, are checked at run time wherever they aren't proved.
Only turning a link into sheets is proved to end and never to panic. The page has only been run in
Chromium, on its software GPU, and never with a physical stylus.

## The rules

### The paper and the tools

The page is 800 by 600 cells, each with a height and a coat of graphite in whole numbers. Only a dab of
a tool or an undo changes them.

- ✓ **Every unit of graphite is on the pencil, the paper, the finger or the putty.** The four add up to
  what the page's pencil began with, none is ever negative, and nothing goes back on the pencil.
- ✓ **The tip marks only cells that are high enough to touch it.** It rests on the highest fibers, and
  sinks by a depth that the pressure sets, so a deeper dent under its flat stays clean. Each cell that
  it reaches gets darker, unless the cell is full or the pencil runs out, and no other cell changes.
- ✓ **The tip wears flat,** by just the graphite that it has shed, up to a limit. No dab sharpens it,
  but turning the pencil does.
- ✓ **Only the player's pencil crushes, and only when it's held down above 60.** A dab then takes each
  cell that it touches, and each under its flat, a quarter of the way down to a level that the pressure
  sets. Sixteen dabs in one place leave nothing under the flat above that level.
- ✓ **Erasing never restores a flattened dent.** No cell of a page ever rises.
- ✓ **A finger pushes graphite into nearby hollows.** It darkens only a cell that's under it, and lower
  than the one just behind, within three rows and columns. It lightens only a cell that's under it, or
  just behind a lower one that is. Near its middle, it always darkens the bottom of a slope whose top
  has 80 units more, unless that top is on the page's edge.
- ✓ **Putty lifts graphite** from each dirty cell that it touches, and changes no other. At full
  pressure it reaches as deep as a pencil can crush.
- ✓ No dab changes a cell more than 30 rows or columns from its center. The pen and a lifted tool change
  no cell, and every cell that does change is marked to be drawn again.
- A firm pencil drowns the faint notes, which putty can mend. The finger gets dirty, and the putty
  cleans the ridges first, so together they turn a note dark on white.
- A new page brings a new pencil, a clean finger and fresh putty.

### The controls

- ✓ **Each tool keeps its own pressure,** which starts at 30.
- It lasts from page to page. The slider, the wheel, `[` and `]` change that of the tool in hand. Above
  60 the pencil is in the red, or "Crushing", and the others are "Hard".
- **A pointer marks the paper only while its left button, tip or finger is down.** Letting go ends the
  stroke, whatever else is held and even if the browser doesn't report it, and no other button starts or
  ends one.
- **With the keyboard,** Tab to the pad. The arrows move the tool, and Shift puts it to the paper.
- ✓ **A tool that's held still changes nothing** until it's pressed harder than it has been since it
  landed or last moved. A pencil in the red then lowers the cell under its tip by just one dab.
- A lighter pencil, the finger and the putty dab once then too. A tool has moved once it's over another
  cell, so a stylus may tremble a little.
- ✓ **A stylus presses by its force,** safely up to 78% and crushing from 79%. Its force is ignored just
  while it has reported nothing but exactly half, as one that can't feel force does.
- So any stylus that lands at exactly half starts at the tool's setting, and crushes if that's in the
  red. A stylus never changes the setting, and each stroke starts afresh.
- **"Watch"** hands the tools to a ghost, which works through page after page, and sets the pressure of
  the tool that it holds. It starts with them, unless you've asked for reduced motion.
- ✓ The ghost never holds a tool above 60.
- **A small window scrolls up and down,** and never sideways, with the pad, the toolbar and the cards
  one below another. That's a wide one under 568 pixels across, a tall one under 560 high, and any under
  260 high, down to 320 by 180. There a swipe or the wheel works the tool over the pad, and scrolls
  anywhere else.

### The cards

The card copies down each word once it can be read, a loupe shows a slice through the paper under the
tool, and a ledger counts the graphite. A word or a drawing is judged by short lengths of its lines,
each a groove with the paper beside it.

- ✓ **It's read only where graphite shows it,** so never on a page that has had none. In three quarters
  of its lengths, the groove and the paper beside it must somewhere differ by 22 units, and that paper
  must not be all flattened. It's always read if three quarters are clean dents in paper that has 22
  units.
- ✓ **It's called crushed only where the paper was flattened.** In more than a quarter of its lengths,
  the paper beside the groove must on average be no more than 5 microns above the groove, as that lies
  now, and some of it lower than when new. It's always called crushed if more than a quarter are wholly
  flattened.
- ✓ **Otherwise it's marked damaged just when some of its paper is lower than when new.** That takes in
  every groove and bank that it's judged by.
- Its paper reaches about seven cells from its lines. A damaged word's blank is amber, and a screen
  reader hears "damaged". It may still be read or crushed, and counts as unread. The verdict counts the
  notes that have a damaged word and no crushed one.
- ✓ Only a look at the page changes its card, and never a word that has been read or called crushed. A
  word that left no lengths, as when a sheet is inked all over, is never either.

### Leaving a page

- ✓ The page turns only if you ask for the next, open a link, have the pen, or are watching the ghost.
  Picking up the pen or putting it down turns to an untouched page.
- ✓ **A page that you've shaded, made or received is your work** until it has nothing more to read. The
  ghost never tears off such a page, or any mystery even once it's read.
- **"Next page", the pen and a link ask first** if they would take your work, or your own mystery even
  once it's read. Any other page goes without asking.
- ✓ **An unread mystery that you received stays, and sheets with ink or typing lose nothing,** on the
  pad or torn off, unless you say yes in a dialog, undo a stroke or edit the sheets. Editing removes no
  sheet, changes none but the top one, and takes no ink except by clearing.
- **With the pen in hand, another tool, "Watch" or "Next page" tears off the sheets,** and leaves their
  dents. If no sheet has ink or a note, the next story comes. You're then asked first if you've typed a
  title, a setting, an ending or a caption, and "Cancel" leaves the pen in hand. Spaces of any kind
  don't count as typing, and nor do Across and Down.
- ✓ While any typing is refused, no other tool can be taken up, and the sheets aren't torn off.
- **"Edit"** goes back to the sheets as you left them, and drops your shading without asking. The pen
  starts a new mystery instead. "Clear" asks first.
- **Nothing is saved** when you reload, close or leave the tab. So the browser asks first just while
  your sheets hold ink or typing, or your finished mystery is on the pad, even if you've copied its
  link. Some browsers won't ask, above all on phones.

### Undo

- **"Undo", Ctrl+Z or Cmd+Z takes back one stroke,** of any tool, and there's no redo. A stroke runs
  from putting a tool down to lifting it, and each arrow with Shift is one. Changing the tool, the page
  or the sheet without lifting starts another. The page still counts as your work.
- ✓ **The graphite, or the top sheet's ink, goes back as it was,** and what the pencil shed goes onto
  the putty. No cell or ink changes that the stroke didn't change. Crushed paper, the pencil's wear, the
  tool in hand, its pressure, the card, all typing and the other sheets stay as they are.
- ✓ A stroke that changed any graphite or ink can be undone as soon as it's lifted, and one that changed
  nothing doesn't count. One that only crushed, as a used-up pencil's does, is still your last, and
  leaves nothing to take back.
- ✓ **There's nothing to undo** while a tool is down, after an undo, on a new page, once "Watch" is
  turned on, or once a sheet is added, cleared or switched. The ghost's strokes can't be undone.
- The button is disabled then, and while the GPU is lost.
- In a field, the keys undo typing, and never bring in text from another sheet or mystery. Switching
  sheets leaves none to undo in Note or Caption.

### Making a mystery

- **The pen writes on up to five sheets.** Each holds one drawing in ink, kept to the nearest cell as
  far as the page's edge, with a caption of up to 30 characters, and one typed note of up to 60. The
  note starts where you put it, and wraps between words at the page's right edge. The other sheets show
  faintly, and typing sets off no shortcut.
- **The title** has up to 20 characters, and the setting and the ending up to 120 each. Any of these, or
  a caption, that's left blank takes the wording of "THE SHEET BELOW". A blank setting reads "Someone
  wrote on the pages above this one, and tore them off.", in links that were sent earlier too.
- **Typing is refused** if it's too long, and a note or title also if the handwriting lacks one of its
  characters, or it won't fit on the page. The handwriting has A to Z in both cases, the digits and
  `. , : ! ? ' -`, and takes a curly apostrophe for a plain one. A character is a Unicode code point,
  and spaces at either end don't count. What's refused stays in its field, with the reason.
- **The last sheet is 1 page up,** and those with no ink or note don't count. The card lists the nearest
  first, and a sheet's words before its drawing.
- ✓ **A mystery always starts on the same page,** whether it's finished or received, in a new tab or an
  old one: the same grain and dents, no graphite, and the same blank card.

### Links

- **"Copy link"** puts the whole mystery after a `#`, and none of your shading. Nothing goes to a
  server. If the browser won't copy it, the card shows it for you to copy. Its words can't be read at a
  glance, but anyone who has it can decode them.
- ✓ **A link reads back as the very mystery that it was given for.** One is given just when it fits in
  16,000 characters, address and all, its ink crosses no more than 480,000 cells, and every word and
  drawing leaves the card a line to judge.
- That's room for about 3,500 to 11,000 moves of the pen. More ink could hang the page.
- ✓ **No text opens a mystery beyond those limits,** or beyond one to five sheets that aren't empty, the
  five lengths of typing and the handwriting's characters. A link that comes to an open tab leaves the
  pencil in hand, off the paper, and no sheets to edit.
- **A link opens** with the pencil in hand and the ghost stopped. The address keeps it for as long as
  its mystery is on the pad, so a reload opens it afresh.
- **A damaged link** is one that's cut short, mistyped, or holds a mystery that would have been given no
  link. It says so, and leaves the page as it was.

### Limits

- **A word that lies under another sheet's lines may never be read,** so try a mystery before you send
  it.
- **You only hear of too much ink** for a link once the sheets are torn off, when the only cure is to
  "Edit" and "Clear" a sheet, note and all.
- **The heaviest link** that we could make stops the page twice, for about two seconds each, and an
  ordinary one for about a tenth of that.
- **Drawing by touch leaves the caret in its field,** so Ctrl+Z then undoes the typing and not the line.
- **A hand that's resting on the pad** counts as a finger, and a stylus leaves no mark until it's
  lifted.
- **A used-up pencil** gets nothing back from "Undo", and there's no new one until the page turns, so
  some notes may be left unread.
- **In a high-contrast theme** the card loses its background and its marks for crushed words, and the
  slider its red, though the verdict and the word "Crushing" still show.
- **Without WebGPU,** going to a link a second time in the same tab drops it from the address.

## The code

The rules run on the CPU, and the GPU draws from a copy of the cells that changed. There are no images
or meshes, and the handwriting is an alphabet of pen strokes. To follow an event to the screen, read
controls.stet, frames.stet and play/turn.stet, in that order.

| In site/src | What |
|-|-|
| rules/ | the grid, how a tool sits on the paper, and the `Desk`, which holds the cells and the graphite |
| writing/ | the alphabet, the stories and a player's mystery, and the paper that they dent |
| play/ | the `Game` and a frame's turn, with the hand, its grip and pressures, the clues, the pen's draft, undo's history and the ghost |
| play/stakes.stet | what leaving a page would lose, who asks first, and why |
| sending/ | a mystery as a link, whose layout is recorded in saved/ at the project's top |
| draw/ | the shaders, starting from painter.stet |
| frames.stet, report.stet, placement.stet | the loop that plays and draws, what it tells the cards, and where the pad is on the canvas |
| controls.stet, drafting.stet | the input that waits for the next frame, and the page's copy of the typing |
| departures.stet, arrivals.stet | leaving a page, and opening a link |
| app.stet, toolbar.stet, cards.stet, editor.stet, sharing.stet, help.stet | the markup, styled by site/style.css and the .css files beside them |

A .tests file stands beside what it tests, and those at the top of site/src mostly work the page in a
browser. They share helpers.tests, and tests of the `Game` share play/helpers.tests. A spec function, or
a model in a test, is kept apart from the code that it checks, however alike they look.

The scripts in test/ drive the built page in Chromium, where a page test has no step for something.

| In test | What |
|-|-|
| harness.py, page_helpers.js | what the scripts share: the browser, the server, a pointer, and steps that run in the page |
| stylus.py | a stylus's force, a release that's never reported, and several changes between two frames |
| buttons.py | the other buttons going down and up during a stroke, and the wheel with Ctrl |
| leaving.py | reloading, leaving and closing a real tab, and choosing to stay |
| links.py | the heaviest link, and a clipboard that refuses |
| windows.py | about 60 sizes of window, with a mouse and with a touch screen |

The page uses Stet's look, icons, dialog, tabs, toasts, tooltips and shortcuts. It leaves out zoomable
and gestures, which take a drag for panning where here it shades.
