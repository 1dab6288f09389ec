# Reviews

## 2027-01-09, of commit 3391149

### What I tried

I drove the built page in Chromium with mouse, key, touch and stylus events, and the game through
tests that aren't committed. No real phone, GPU or other browser was tried. Apart from what's listed
below, all of this was right:

- **Undo:** 52 random strokes of the pencil, finger and putty, among page turns and "Watch", with the
  ledger checked after each undo. Also twice running, with Caps Lock, on a Russian layout, from the
  slider, and with the help open.
- **Leaving a page:** "Next page" in the middle of a stroke, two links in a row, the same link twice, a
  link over the "Clear" dialog, Back, and "Cancel" followed by "Edit".
- **Typing:** the longest title and setting, emoji, and Across when it's blank, fractional or too large.
  I looked at the editor on a phone's screen, both ways up.
- **Reading:** the ghost read every word of the stories on 200 grains of paper, and five notes written
  on top of each other. Each word that I scribbled out either came up or left no line, which withholds
  the link. A lone ":" five pages up beat the ghost, but came up at a pressure of 15.

### Bugs

**1. Undoing and redoing typing puts one sheet's note into another's.** It's minor, since it shows in
the field, and another Ctrl+Z takes it out.

- **Input:** Pick up the pen, and type "Dig here" in Note, key by key. Click "Add", and type "Not the
  shed". Click sheet 1, and click at the end of its Note. Press Ctrl+Z twice, and then Ctrl+Shift+Z.
- **Right answer:** Sheet 1's note is "Dig here", or a part of it. README.md says that in a field the
  keys undo typing, and sheet 2's words were never typed on sheet 1.
- **What it did:** The two undos changed nothing, and the redo made sheet 1's note "Dig hereNNot the
  shed". Torn off like that, the card has four words for that note.

### For the owner to decide

README.md or the ticket allows each of these. I saw each one, and each could cost a player some work.

1. **Should a title, setting and ending go without a question?** Type all three, draw a line, undo it,
   and pick up the pencil. The next story comes at once, there's no "Edit", and the pen starts blank.
   A stray "n" does the same: type a title, click the sheet's tab, and start typing "Look in" without
   clicking Note.
2. **Should a reload warn before it loses a mystery?** Make one, pick up the pencil, and reload. The
   hotel comes back with no question. Only a link that was copied keeps it, and that can't be edited.
3. **Should drawing by touch take the focus from a field?** Type "Dig here" in Note, draw a line with a
   finger on a touch screen, and press Ctrl+Z. The typing goes and the line stays, since the caret is
   still in Note. After a mouse or a stylus, the line goes and the typing stays.
4. **Should a stylus at exactly half force be able to crush?** With the pencil set to 90, one such stroke
   from (290, 525) to (330, 525) crushed a word of the hotel's last note for good. Half force
   otherwise means 25, and "Undo" doesn't mend crushed paper.

## 2027-01-09, a second look, of commit 66bf11d

The code is the same as for the review above, so its bug and its questions still stand.

### What I tried

I looked where that review didn't, again in Chromium with emulated touch and stylus, and through tests
that aren't committed. Most of the browser's runs skipped the GPU's drawing, for speed. No real phone or
stylus was tried. Apart from what's listed below, all of this was right:

- **Random play:** about 8,000 steps of pointer, keys, dialogs, "Watch" and arriving links. At 1,000 stops
  the ledger added up, the editor and the address matched the page, and nothing had panicked.
- **Input:** held keys, double clicks, a dialog over a finger that's still down, and both sides of the
  red (60 and 61, and 78% and 79% of a stylus's force).
- **Text and links:** a paste of 200,000 characters, and a setting with half an emoji, a NUL, a line break
  or markup, through a link. Also links with a query, or with punctuation at the end.
- **Interruptions:** a crash of the GPU's process, leaving the site and coming back, a window of one
  pixel, and 240 page turns, over which memory stayed level.
- **Made mysteries:** the ghost played over 100, with dots, borders, filled shapes and notes under
  hatching. It read everything that had a line, so I found no link that can't be solved.

### Bugs

**1. In a small window that's wider than it's tall, the card can't be read or used.** That's a phone in
split screen, or a laptop zoomed far in.

- **Input:** Open the page in a window of 412 by 400, and then pick up the pen. Or open it at 320 by 180,
  which is a window of 1280 by 720 at 400% zoom.
- **Right answer:** The card, its fields and the help can be read and reached, as they can at 412 by 420.
  The words that are recovered, and all of a mystery's typing, are only on the card.
- **What it did:** At 412 by 400 the card has two or three letters to a line, as in "HO / TE / L / ME".
  The Note field is 13 pixels wide, and starts at the window's edge. The help button is outside the window,
  and neither a swipe nor the wheel brings it in. At 320 by 180 no card shows at all, and nor does the help.

**2. The tool stays on the paper after it's let go, if another button is down.** It's rare, but "Undo"
can't mend what it crushes.

- **Input:** On the hotel page, set the pencil to 90. Drag with the left button from (200, 580) to
  (250, 580). Press the wheel, and let go of the left button. Move to (290, 525), and on to (330, 525).
- **Right answer:** The stroke ends at (250, 580), with 212,057 on the paper and no word harmed. README.md
  says that a stroke ends when the tool is lifted, and that nothing is crushed unless the player is
  holding the pencil down. A drag with only the wheel pressed leaves no mark.
- **What it did:** The pencil went on shading, to 698,437, and crushed "Ask" for good. A stylus that's
  lifted with its side button held also goes on shading, lightly, as it hovers.

### For the owner to decide

I saw each of these, and nothing in the spec or README.md rules it out.

1. **Should a stylus win over a resting hand?** Touch the pad at (600, 500), and keep touching it. Draw with
   a stylus from (100, 100) to (300, 100). The hand leaves a dab, and the stylus leaves nothing. A device
   that ignores palms by itself would hide this.
2. **Should there be a way to go on with a used-up pencil?** Shade the whole hotel page at 45 in one stroke,
   7 cells lower at each turn, and undo it. After three such tries the paper is clean, all the graphite is on
   the putty, and 5 of 7 are recovered. The last two can't be read without starting the page again.
3. **Should the maker hear of too much ink while drawing?** Type a note, and draw 6,500 moves of about 12
   cells, which is under two minutes at 60 a second. Nothing is said until the sheets are torn off. After
   "Edit" there's nothing to undo, so the only cure is "Clear", which takes the note too.
4. **Should the card work in a high-contrast theme?** With forced colors, the card has no background, a
   crushed word has no blank at all, and the pressure slider has no track, so no red. The verdict and the
   word "Crushing" still show.
5. **Should a browser with no WebGPU keep the link in its address?** Open a link there, and go to the same
   address again in that tab. All after the `#` is dropped, so it can't be copied into another browser.
