# Yesterday's Notepad

A notepad lies on a desk at night. Its top pages have been torn off, but what was written on them
dented the page that's left. Shade it lightly, and the words and drawings come up white. Each of four
pages holds a small mystery, whose last secret is in its faintest note.

    stet run     # serves it at http://127.0.0.1:8080, for a browser that has WebGPU
    stet test

- **The pencil** sheds graphite onto the highest fibers, and wears flat. Turn it for a sharp edge.
- **A finger** pushes graphite into hollows, and **putty** lifts it from the ridges first. Together
  they turn a note dark on white.
- **Pressure** comes from the slider, the wheel, and `[` and `]`. A firm pencil drowns the faint notes,
  which putty can mend. One in the red flattens them for good, and no other tool can.
- **The pen** makes a mystery of your own, on up to five sheets. Pick up the pencil, and they're torn
  off, leaving their dents for someone else to find. "Copy link" sends it to a friend.
- **Undo,** or Ctrl+Z or Cmd+Z, takes back your last stroke, but not what it crushed.
- **Watch** hands the tools to a ghost, which works through page after page. It has them when the page
  opens, unless you've asked your browser for reduced motion.
- **With the keyboard,** Tab to the pad. The arrows move the tool, and Shift puts it to the paper.

Beside the pad, a card copies down each word that can be read, a loupe shows a slice through the paper
under the tool, and a ledger counts the graphite.

## How it behaves

- **A damaged word may or may not come up.** A word or drawing that's neither read nor crushed is
  damaged once any paper in or beside its lines is lower than when the page was new. "Beside" is within
  about seven cells. Its blank is amber, and a screen reader hears "damaged". It can still be read or
  crushed, and it counts as unread for the ghost and for the question before tearing. The verdict
  counts the notes that have a damaged word and no crushed one.
- **Each tool keeps its own pressure,** which starts at 30 and lasts from page to page. The controls
  show and change that of the tool in hand, and the ghost sets that of the tool it holds. Above 60 the
  pencil is "Crushing", and the others are "Hard".
- **A pointer marks the paper only while its left button, tip or finger is down.** Letting go ends the
  stroke, whatever else is held, and no other button starts or ends one.
- **Pressing harder in one place counts.** The pencil, finger or putty makes one more dab whenever its
  pressure rises above the highest that it has had since it landed or last moved. It has moved once
  it's over another cell, so a stylus may tremble a little.
- **A stylus presses by its force** while it's on the paper, and leaves the tool's setting alone. One
  that can't feel force reports exactly half, so a stylus that lands at exactly half uses the setting,
  until it reports any other force in that stroke.
- **Graphite is counted for each page.** A new page brings a new pencil, a clean finger and fresh putty.
- **A page that has all been read is torn off without asking,** unless you made it, since your sheets
  would go with it. If you've worked on a page or were sent it, and some of it is unread, you're asked
  first, and the ghost leaves it on the pad. The ghost never tears off a made or received mystery.
- **A small window scrolls up and down,** with the pad, the toolbar and the cards one below another. That's
  a wide one under 568 pixels across, a tall one under 560 high, and any under 260 high. There a swipe or
  the wheel works the tool over the pad, and scrolls anywhere else. The smallest that's meant is 320 by 180.
- **Nothing is saved** when you reload, close or leave the tab. So the browser asks first while your sheets
  hold any ink or typing, or your finished mystery is on the pad, even if you've copied its link. It doesn't
  on a story, a received mystery or blank sheets. Some browsers won't ask, above all on phones.

### Undo

- **It takes back one stroke,** of any tool, and there's no redo. The tool in hand and its pressure stay.
- **A stroke runs from putting a tool down to lifting it,** and each arrow with Shift is one. If you change
  the tool, the page or the sheet without lifting, what follows is a new stroke. One that changed nothing
  doesn't count.
- **Graphite goes back where it was,** except that what the pencil shed goes onto the putty. The tip stays
  worn, the card keeps its words and marks, and the page still counts as your work.
- **Crushed paper stays crushed.** A stroke that only crushed, as a used-up pencil's does, is still your
  last, and leaves nothing to take back.
- **With the pen** it takes that stroke's ink, and no typing. In a field, the keys undo typing, and never
  bring in text from another sheet or mystery. Switching sheets leaves none to undo in Note or Caption.
- **It's disabled** while a tool is down or the GPU is lost. After an undo, on a new page, once "Watch" has
  been turned on, and once a sheet has been added, cleared or switched, it's disabled until your next
  stroke. The ghost's strokes can't be undone.

### Making a mystery

- **Each sheet** holds one drawing in ink, with a caption of up to 30 characters, and one typed note of
  up to 60. The note starts where you put it, and wraps between words at the page's right edge.
- **The title** has up to 20 characters, and the setting and the ending up to 120 each. Any of these,
  or a caption, that's left blank takes the wording of "THE SHEET BELOW". A blank setting reads "Someone
  wrote on the pages above this one, and tore them off.", in links that were sent earlier too.
- **Typing is refused** if it's too long, and a note or title also if the handwriting lacks one of its
  characters, or it won't fit on the page. The handwriting has A to Z in both cases, the digits and
  `. , : ! ? ' -`, and takes a curly apostrophe for a plain one. A character is a Unicode code point,
  and spaces at either end don't count. What's refused stays in its field, with the reason.
- **Another tool, "Watch" or "Next page" tears off the sheets,** unless something stands refused. The
  last is 1 page up, and those with no ink or note don't count. The card lists the nearest first, and a
  sheet's words before its drawing.
- **If no sheet has ink or a note,** the next story comes. You're asked first if you've typed a title, a
  setting, an ending or a caption, and "Cancel" leaves the pen in hand. Spaces of any kind don't count as
  typing, and nor do Across and Down.
- **"Edit"** goes back to the sheets as you left them, and drops your shading without asking. The pen
  starts a new mystery instead, after asking. "Clear" asks too.
- **Ink is kept to the nearest cell,** and every mystery has the same grain of paper.

### Links

- **A link holds the whole mystery** after its `#`, and none of your shading. It's at most 16,000
  characters long, address and all, which is room for about 3,500 to 11,000 moves of the pen. Nothing
  goes to a server. If the browser won't copy it, the card shows it for you to copy.
- **It isn't secret.** Its words can't be read at a glance, but anyone who has the link can decode them.
- **There's no link** if there's too much ink, or if a word or drawing leaves the card no line to judge.
  Ink is too much if it won't fit, or if its lines cross more than 480,000 cells, which could hang the page.
  **Other words aren't promised to come up:** one that lies under another sheet's lines may never be
  read. So try a mystery before you send it.
- **A link opens on an untouched page,** with the pencil in hand and the ghost stopped. In an open tab it
  asks first, if it would take away your work or your sheets. The address keeps the link for as long as
  its mystery is on the pad, so a reload opens it afresh.
- **A damaged link** is one that's cut short, mistyped, or holds a mystery that would have been given no
  link. It says so, and leaves the page as it was.

### Limits

- **Drawing by touch leaves the caret in its field,** so Ctrl+Z then undoes the typing and not the line.
- **A stylus that feels force, but lands at exactly half,** can't be told from one that doesn't, so it
  starts at the tool's setting, and crushes if that's in the red.
- **A hand that's resting on the pad** counts as a finger, and a stylus leaves no mark until it's lifted.
- **A used-up pencil** gets nothing back from "Undo", and there's no new one until the page turns, so some
  notes may be left unread.
- **You only hear of too much ink** for a link once the sheets are torn off, when the only cure is to
  "Edit" and "Clear" a sheet, note and all.
- **In a high-contrast theme** the card loses its background and its marks for crushed words, and the
  slider its red, though the verdict and the word "Crushing" still show.
- **Without WebGPU,** going to a link a second time in the same tab drops it from the address.

## The rules

The page is 800 by 600 cells, each with a height and a coat of graphite in whole numbers. Only
site/src/rules/desk.stet can change them, by one dab of a tool or by an undo.

### Proved of every dab, on any page

- **Every unit of graphite is on the pencil, the paper, the finger or the putty.** The four always add
  up to what the page's pencil began with, and none is ever negative.
- **The tip marks only cells that are high enough to touch it.** It rests on the highest fibers under
  it, and sinks by a depth that the pressure sets. A cell that it doesn't reach keeps its coat and its
  height, so a deeper dent under its flat stays clean. Each cell that it does reach gets darker, unless
  the cell is full or the pencil runs out.
- **Erasing never restores a flattened dent.** Putty and the finger change no height, and the pencil
  never raises one. At a pressure of 60 or less it changes none.
- **Heavy pressure crushes.** Above 60, a dab takes each cell that it touches, and each under its flat,
  a quarter of the way down to a level that the pressure sets. Sixteen dabs in one place leave nothing
  under the flat above that level, so they erase any dent whose floor was no lower.
- **The tip wears flat,** by just the graphite that it has shed, up to a limit. No dab sharpens it.
- **A finger pushes graphite into nearby hollows.** It darkens only a cell that's under it, and lower
  than the one just behind, within three rows and columns. It lightens only a cell that's under it, or
  just behind a lower one that is. Near its middle, it always darkens the bottom of a slope whose top
  has 80 units more, unless that top is on the page's edge.
- **Putty lifts graphite** from each dirty cell that it touches, and changes no other. At full pressure
  it reaches as deep as a pencil can crush.
- No dab changes a cell that's more than 30 rows or columns from its center.

These take the tip's shape and how far it sinks from press.stet, and the cells of a disc from grid.stet.
Those files' tests check them against worked examples. Of the graphite that a dab moves, the proofs say
where it goes and that there is some. How much is only tested, as is a finger getting dirty.

### Proved of every move, the player's or the ghost's

- No cell of the same page ever rises, and no graphite goes back on the pencil.
- Moving a lifted tool changes nothing, except that picking up the pen or putting it down turns to an
  untouched page. Writing with the pen changes no cell of the page that's showing.
- Nothing is crushed unless the player is holding the pencil down above 60. The ghost never crushes
  anything, or holds any tool above 60.
- A tool that's held quite still changes nothing until it's pressed harder than it has been there. A
  pencil in the red then lowers the cell under its tip by just one dab. That a lighter pencil, the
  finger and the putty dab then is only tested.
- The page turns only if the player asks for the next, opens a link, has the pen, or is watching the ghost.
- Every cell that changes is marked to be drawn again.

Turning the browser's events into moves is only tested, and so is that a lifted tool stays lifted between
them. So are making dabs along a stroke, and copying the marked cells to the GPU.

### Proved of the player's work

- A page that the player has shaded, made or received counts as their work until it has nothing more to
  read. No move of the ghost tears off such a page, or any mystery even once it's read.
- An unread mystery that they received stays on the pad until they agree to leave it.
- Sheets that hold any ink or typing lose nothing, on the pad or torn off, unless the player agrees to
  leave them, undoes a stroke or edits them on the card. Editing removes no sheet, changes none but the
  top one, and takes no ink except by clearing.
- The player has agreed only if they said yes in a dialog. That the dialog appears, and that it guards a
  shaded story too, is only tested.
- While any typing is refused, no other tool can be taken up, and the sheets aren't torn off.

These rules rely on the game to notice that a page has more to read, that a sheet holds ink or typing,
and that typing has to be refused. That it notices is only tested, and so is that a finished mystery
has all that was on its sheets.

### Proved of an undo

- **It changes no cell and no ink that the last stroke didn't.** It puts the graphite, or the top sheet's
  ink, back as it was before that stroke.
- **The ledger adds up.** The finger and the putty have what they had before the stroke, and the putty
  also has what the pencil shed in it.
- It leaves alone the paper's heights, the pencil, the tool in hand, its pressure, the card, all typing
  and the other sheets.
- A stroke of the player's that changed any graphite or ink can be undone at the moment it's lifted. One
  that changed nothing leaves the one before it to undo, and one that only crushed leaves nothing.
- It does nothing while a tool is down. Nothing is left to undo after an undo, on a new page, or once
  "Watch" is turned on or a sheet is added, cleared or switched. The ghost's strokes can't be undone.

That a stroke can still be undone later is only tested. So are the button and when it's disabled, the
keys, that the game hears of "Watch", that undone ink leaves the picture, and that an arrow is one stroke.

### Proved of a link

- **A link that's given reads back as the very mystery that it was given for,** and is at most 16,000
  characters long. One is given just when it fits, the ink is within its limit, and every word and
  drawing has a line to judge.
- **A mystery always starts on the same page,** whether it's finished or received, in a new tab or an
  old one: the same height in every cell, no graphite, and the same blank card. A link that comes to an
  open tab leaves the pencil in hand, off the paper, and no sheets to edit.
- **No text opens a mystery beyond the limits:** 16,000 characters, one to five sheets that aren't empty,
  the five lengths of typing, the handwriting's characters, the ink's length, and a line for every word
  and drawing.
- Turning any text into sheets ends, and never panics.

The rest is only tested: that a cut or mistyped link is refused, that a note fits on the page, how long
ink is measured, turning sheets into dents without a panic, and the way to and from the address and the
clipboard. So is the time. The heaviest link that we could make stops the page twice, for about two
seconds each, and an ordinary one for about a tenth of that. A test holds one link's paper fixed, so
that a later change can't spoil links that have been sent. No second kind of browser has been tried.

### Proved of the pressure

- Each tool's setting starts at 30, and changing one never changes another.
- A stylus's force is ignored just while it has reported nothing but exactly half. Otherwise it gives a
  safe pressure up to 78% of its force, and a crushing one from 79%.

That the controls go to the setting of the tool in hand, and that each stroke of a stylus starts
afresh, is only tested.

### Proved of the card

A word or a drawing is judged by short lengths of its lines, each a groove with the paper beside it.

- **It's read only where graphite shows it.** In three quarters of its lengths, the groove and the paper
  beside it must somewhere differ by 22 units of graphite, and that paper must not be all flattened.
  Nothing is read on a page that has had no graphite. A word that left no lengths, as when a sheet is
  inked all over, is never read or crushed.
- **It's called crushed only where the paper was flattened.** In more than a quarter of its lengths, the
  paper beside the groove must on average be no more than 5 microns above the groove, as that lies
  now. Some of that paper must be lower than when the page was new.
- **A look never leaves an ordinary blank for a word whose paper has been pressed down,** and no word is
  marked damaged whose paper is as new. A word's paper takes in every groove and bank that it's judged by.
- A look at the page does read a word if three quarters of its lengths are clean dents in paper that
  has 22 units, and does give it up if more than a quarter are wholly flattened.
- Only a look changes a page's card, and never a word that has been read, or given up as crushed.

Finding a word's lengths, and the rest of the paper beside its lines, is only tested. So are showing the
card and counting its verdict.

### Only tested

- Turning notes into dents. Patient shading reads every note of every story, and so does the ghost.
  A note can be read in dark on white too.
- What's shown. site/src/app.tests opens the page on a GPU, reads the cards, and looks in the picture
  for the pad, shading, dents, scars, ink, each tool, a torn page and the loupe.
- Making a mystery: wrapping, the reasons for a refusal, the order and depth of its sheets, its wording,
  the faint sheets, and that typing sets off no shortcut. editor.tests, sharing.tests and arrivals.tests
  take those steps on the page, and see that no word shows before it's read. test/links.py sends the
  heaviest link through the built page, with a clipboard that refuses.
- That undoing and redoing typing keeps to its own sheet and mystery, in Chromium alone.
- When the browser asks before the tab goes. departures.tests reloads with each kind of work on the sheets,
  and test/leaving.py reloads, leaves and closes a real tab, and stays.
- That ink follows the pen to the page's edge, that every tool works from the keyboard, and that the
  buttons fit a phone.
- That each point of a stylus's stroke is made at its own pressure, which isn't left for the mouse, that
  one at half force sheds just what a mouse does, that a press or a release between two frames counts,
  and that the tool lifts if a button's release goes unreported. test/stylus.py sends those events to
  the built page in Chromium, when `stet test` is given `--scripts`.
- That the pad, the toolbar, the card and the help can be reached from 320 by 180 up, with whole words and
  no sideways scrolling. test/windows.py looks at about 60 sizes, with a mouse and with a touch screen.
- That a stroke ends with the left button or the tip. test/buttons.py presses the other buttons at random,
  and expects the marks that the left one alone would leave.

A few conditions on types, such as a pressure's range, are checked at run time wherever they aren't
proved. Only turning a link into sheets is proved not to panic, and to end. The page has only been run
on Chromium's software GPU, and never with a physical stylus.

## The code

It's all in site/src. The rules run on the CPU, and the GPU draws from a copy of the cells that changed.
There are no images or meshes, and the handwriting is an alphabet of pen strokes.

| Where | What |
|-|-|
| rules/ | the grid, how a tool sits on the paper, and the proved `Desk` |
| writing/ | the alphabet, the stories and a player's mystery, and the paper that they dent |
| play/ | the hand and its pressures, the reading of clues, the pen's draft, undo's history, the ghost, and a frame's turn |
| sending/ | a mystery as a link, whose layout is recorded in saved/ |
| draw/ | the shaders, starting from painter.stet |
| app.stet and its neighbors | the markup, the input, and the loop in frames.stet |

It uses Stet's look, icons, dialog, tabs, toasts, tooltips and shortcuts. It leaves out zoomable and
gestures, which take a drag for panning where here it shades.
