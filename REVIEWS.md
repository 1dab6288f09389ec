# Reviews

## 2027-01-09, of commit 3391149

### What I tried

I drove the built page in Chromium with mouse, key, touch and stylus events, and the game through
tests that aren't committed. No real phone, GPU or other browser was tried. Apart from what's listed
below, all of this was right:

- **Undo:** 52 random strokes of the pencil, finger and putty, among page turns and "Watch", with the
  ledger checked after each undo. Also twice running, with Caps Lock, on a Russian layout, from the
  slider, and with the help open.
- **Leaving a page:** "Next page" in the middle of a stroke, two links in a row, the same link twice, a
  link over the "Clear" dialog, Back, and "Cancel" followed by "Edit".
- **Typing:** the longest title and setting, emoji, and Across when it's blank, fractional or too large.
  I looked at the editor on a phone's screen, both ways up.
- **Reading:** the ghost read every word of the stories on 200 grains of paper, and five notes written
  on top of each other. Each word that I scribbled out either came up or left no line, which withholds
  the link. A lone ":" five pages up beat the ghost, but came up at a pressure of 15.

### Bugs

**1. Undoing and redoing typing puts one sheet's note into another's.** It's minor, since it shows in
the field, and another Ctrl+Z takes it out.

- **Input:** Pick up the pen, and type "Dig here" in Note, key by key. Click "Add", and type "Not the
  shed". Click sheet 1, and click at the end of its Note. Press Ctrl+Z twice, and then Ctrl+Shift+Z.
- **Right answer:** Sheet 1's note is "Dig here", or a part of it. README.md says that in a field the
  keys undo typing, and sheet 2's words were never typed on sheet 1.
- **What it did:** The two undos changed nothing, and the redo made sheet 1's note "Dig hereNNot the
  shed". Torn off like that, the card has four words for that note.

### For the owner to decide

README.md or the ticket allows each of these. I saw each one, and each could cost a player some work.

1. **Should a title, setting and ending go without a question?** Type all three, draw a line, undo it,
   and pick up the pencil. The next story comes at once, there's no "Edit", and the pen starts blank.
   A stray "n" does the same: type a title, click the sheet's tab, and start typing "Look in" without
   clicking Note.
2. **Should a reload warn before it loses a mystery?** Make one, pick up the pencil, and reload. The
   hotel comes back with no question. Only a link that was copied keeps it, and that can't be edited.
3. **Should drawing by touch take the focus from a field?** Type "Dig here" in Note, draw a line with a
   finger on a touch screen, and press Ctrl+Z. The typing goes and the line stays, since the caret is
   still in Note. After a mouse or a stylus, the line goes and the typing stays.
4. **Should a stylus at exactly half force be able to crush?** With the pencil set to 90, one such stroke
   from (290, 525) to (330, 525) crushed a word of the hotel's last note for good. Half force
   otherwise means 25, and "Undo" doesn't mend crushed paper.
