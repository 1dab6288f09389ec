test "every note is on the page, below the letterhead, and clear of the others" {
  boxes = numbered(each(0..4)).notes.map(note => note.bounds())
  for k, box in boxes {
    expect box.low.x > 20 and box.low.y > 70 and box.high.x < 780 and box.high.y < 585
    for other in boxes[..k] {
      gap = (box.low - other.high).max(other.low - box.high)
      expect max(gap.x, gap.y) > 5
    }
  }
}

expect numbered(4).letterhead == numbered(0).letterhead
expect numbered(4).letterhead != numbered(3).letterhead
