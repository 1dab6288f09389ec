import shading
import ../rules/grid { Column, Row }

const flowerpot = "The key is under the third flowerpot from the door"

fn reason_for(field: Field, typed: Str, x: Column, y: Row) -> Text {
  field.refusal_of(field.tidied(typed), Spot { x, y })?.reason(field) else ""
}

test reason_for {
  :note, flowerpot, 60, 300         => ""
  :note, flowerpot, 60, 590         => "That won't fit on the page. Move it, or shorten it."
  :note, "Tall", 60, 20             => "That won't fit on the page. Move it, or shorten it."
  :note, "café", 60, 300            => "The handwriting has no \"é\"."
  :note, "this / that", 60, 300     => "The handwriting has no \"/\"."
  :note, "a\u{a0}b", 60, 300        => "The handwriting has only the plain kind of space."
  :note, "It’s 1 now", 60, 300      => ""
  :note, "", 799, 599               => ""
  :title, "CAFÉ", 60, 300           => "The handwriting has no \"É\"."
  :title, "W".repeat(21), 60, 300   => "That's more than 20 characters."
  :caption, "un café / 🍰", 60, 300 => ""
}

expect Field.note.tidied(" It’s ‘1’ now ") == "It's '1' now"

test "a field takes as many characters as its limit, however many bytes they are, and no more" {
  (field, limit, letter) = each(
    (Field.note, 60, "i"),
    (Field.title, 20, "W"),
    (Field.caption, 30, "é"),
    (Field.setting, 120, "🍰"),
    (Field.ending, 120, "a"),
  )
  start = Spot { x: 20, y: 300 }
  expect field.refusal_of(letter.repeat(limit), start) is none
  expect field.refusal_of(letter.repeat(limit + 1), start) == :too_long
}

test "a long note takes two lines, which start in the same column" {
  boxes = written(flowerpot, Spot { x: 60, y: 300 }).map(word => Bounds.around(word.strokes))
  (first, second) = (boxes.filter(box => box.low.y < 305), boxes.filter(box => box.low.y >= 305))
  expect boxes.size == 10 and first.size == 7 and second.all(box => box.high.y < 370)
  expect 55 < first[0].low.x < 72 and 55 < second[0].low.x < 72
}

test "one word of forty Ws fits nowhere" (start: Spot) {
  expect Field.note.refusal_of("W".repeat(40), start) == :off_page
}

test "the widest title fits on the letterhead" {
  printed = Style { start: shading.vec2(0, 52), scale: 1.15 }.write("W".repeat(20))
  expect Bounds.around(printed[0].strokes).high.x < 400
}
