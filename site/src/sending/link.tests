import shading { vec2 }
import ../play/hand { Pose }
import ../play/helpers { draw, type_note, write_birthday }
import ../writing/ink { Mark }
import ../writing/typing { Field }

const address = "https://notepad.test/"

// Picks up the pencil, and gives the link or the reason that there's none.
fn finish(edit playing: Game) -> Text {
  playing.hold(:pencil, 30)
  made = playing.mystery else panic("there's no mystery")
  link_to(made, playing.evidence, address) catch obstacle { obstacle.reason() }
}

fn code_in(link: Str) -> Text {
  link.strip_prefix("{address}#") else panic("there's no link")
}

fn birthday_code() -> Text {
  var playing = Game()
  write_birthday(edit playing)
  code_in(finish(edit playing))
}

test "a link holds its mystery, but doesn't show its words" {
  var playing = Game()
  write_birthday(edit playing)
  link = finish(edit playing)
  expect mystery_in(code_in(link)) == playing.mystery and not link.contains("teapot")
}

test "a link opens its maker's page as it was when new, whatever either of them has played" {
  var maker = Game(), friend = Game()
  write_birthday(edit maker)
  sent = mystery_in(code_in(finish(edit maker))) else panic("it didn't open")
  for _ in 0..3 { friend.tear_off() }
  for at in [vec2(60, 500), vec2(500, 480)] {
    friend.move_hand(Pose { at, pressure: 100, is_down: true })
  }

  friend.receive(sent)
  friend.hold(:pencil, 100)
  for opened in [friend, Game.receiving(sent)] {
    expect opened.desk == maker.desk and opened.evidence == maker.evidence
    expect opened.story == maker.story and opened.origin() is :received_mystery
    expect opened.stake() is :unread_notes
  }
}

test "whatever is written is read back" (written: Manuscript) {
  expect decode(encode(written)) == written
}

test "a link that's cut short, or has any one character mistyped, is damaged" {
  set_time_limit(120s)
  code = birthday_code()
  for k in 0..code.size {
    expect mystery_in(code[..k]) is none and mystery_in(code[..k] + code[k + 1..]) is none
    for letter in ["A", "B", "g", "-", "=", "é"] {
      if code[k..k + 1] != letter {
        expect mystery_in(code[..k] + letter + code[k + 1..]) is none
      }
    }
  }
}

fn sheet_with(note: Str, marks: List<Mark> = []) -> Sheet {
  Sheet { note, start: Spot { x: 60, y: 300 }, marks }
}

// Goes back and forth along one row, 600 cells at a time.
fn retraced(moves: Int) -> List<Mark> {
  List.filled_by(moves + 1, k => Mark {
    at: Spot.nearest(100 + k % 2 * 600, 100),
    is_joined: k > 0,
  })
}

test "a forged link with a true checksum is damaged if it's beyond a limit" {
  fair = Manuscript { sheets: [sheet_with("Hello")] }
  expect mystery_in(encode(fair)) == fair

  dots = List.filled_by(6000, k => Mark { at: Spot.nearest(k % 2 * 20, 100), is_joined: false })
  blot = List.filled_by(200, k => Mark { at: Spot.nearest(k % 2 * 200, 200 + k), is_joined: true })
  forged: List<Manuscript> = [
    Manuscript { sheets: [] },
    Manuscript { sheets: [sheet_with(" ")] },
    Manuscript { sheets: [sheet_with("café")] },
    Manuscript { sheets: [sheet_with("this / that")] },
    Manuscript { sheets: [sheet_with("i ".repeat(30) + "i")] },
    Manuscript { sheets: [sheet_with("W".repeat(40))] },
    Manuscript { sheets: [Sheet { ..sheet_with("Hello"), caption: "x".repeat(31) }] },
    Manuscript { sheets: [sheet_with("", marks: dots)] },
    Manuscript {
      sheets: [sheet_with("", marks: retraced(400)), sheet_with("", marks: retraced(401))],
    },
    Manuscript { sheets: [sheet_with("Hi"), sheet_with("", marks: blot)] },
    Manuscript { ..fair, title: "é" },
    Manuscript { ..fair, title: "x".repeat(21) },
    Manuscript { ..fair, setting: "x".repeat(121) },
    Manuscript { ..fair, ending: "x".repeat(121) },
  ]

  for written in forged { expect mystery_in(encode(written)) is none }
}

test "a forged link opens nothing, or a page with something to judge" (at: Size, byte: u8) {
  set_time_limit(120s)
  var sealed = codec.from_base64_exact(sent_in_2027[..sent_in_2027.size - 1], codec.base64_url_safe)
    else panic("not base64")
  sealed[4 + at % (sealed.size - 4)] = byte
  forged = concat([crc.crc32(0, sealed[4..]).be_bytes(), sealed[4..]])
  if mystery_in(codec.base64_url(forged) + edition) is some(sent) {
    expect mystery.story_of(sent).notes.all(note => not note.figures.is_empty())
  }
}

// If this fails, links that people already have would open another page, or none.
const sent_in_2027 = "92YrCYRsLcVB0ciX8EdGT1IgWU9VT0hhcHB5IGJpcnRoZGF5IUCjBUYvp52LrfiydvNAV0xvb2sgaW4gdGhlIGJsdWUgdGVhcG90GDwZ9AFATOjLFPnOFLGgI-nLFEAYPBjcT2Egc2xpY2Ugb2YgY2FrZUBMTm90IHRoZSBzaGVkGDwYjEA1"

test "a link that has been sent still opens the same paper" {
  expect birthday_code() == sent_in_2027
  sent = mystery_in(sent_in_2027) else panic("it didn't open")
  expect crc.crc32(0, Game.of(mystery.story_of(sent), mystery.grain).desk.heights) == 4_090_491_244
}

test "a link that has been sent with a blank setting takes today's wording" {
  sent = mystery_in(sent_in_2027) else panic("it didn't open")
  expect Game.receiving(sent).story.setting
    == "Someone wrote on the pages above this one, and tore them off."
}

test "five full sheets give a link that opens, whether the pen's moves are short, long or apart" {
  set_time_limit(120s)
  (reach, is_lifted) = each((4, false), (170, false), (5, true))
  var playing = Game()
  playing.hold(:pen, 30)
  for sheet in 0..5 {
    type_note(
      edit playing,
      "Tell Bill it is still in the tin till at the little mill inn",
      10,
      45 + sheet * 118,
    )
    playing.revise(:retype(:caption, "é".repeat(30)))
    path = List.filled_by(
      501,
      k => vec2(F32(10 + k + k % 2 * reach), F32(112 + sheet * 118 + k % 5 * 2)),
    )
    if is_lifted {
      for at in path[1..] { draw(edit playing, [at, at + vec2(3, 0)]) }
    } else {
      draw(edit playing, path)
    }

    playing.revise(:add_sheet)
  }

  for field in [Field.setting, Field.ending] { playing.revise(:retype(field, "é".repeat(120))) }
  link = finish(edit playing)
  expect link.size <= 16_000 and mystery_in(code_in(link)) == playing.mystery
  expect playing.evidence.size == 10
}

test "a link is given up to 16,000 characters, counting the address" {
  made = Mystery(Manuscript { sheets: [sheet_with("Hello")] })
  room = 16_000 - 1 - encode(made).size
  expect link_to(made, [], "a".repeat(room)).size == 16_000
  expect link_to(made, [], "a".repeat(room + 1)) fails :too_much_ink
}

fn ink_all_over(edit playing: Game, step: Int) {
  for row in 0..200 {
    draw(edit playing, List.filled_by(800 / step + 1, k => vec2(F32(k * step), F32(row * 3))))
  }
}

test "a sheet that's inked all over gives no link, and says why" {
  set_time_limit(120s)
  (step, reason) = each(
    (10, "There's no link, since there's too much ink to fit in one."),
    (800, "There's no link, since the sketch 1 page up leaves the card no line to judge."),
  )
  var playing = Game()
  playing.hold(:pen, 30)
  ink_all_over(edit playing, step)
  expect finish(edit playing) == reason
}

test "a word under another sheet's blot is named by its place" {
  var playing = Game()
  playing.hold(:pen, 30)
  type_note(edit playing, "Dig up it", 60, 300)
  playing.revise(:add_sheet)
  draw(edit playing, List.filled_by(50, k => vec2(F32(125 + k % 2 * 70), F32(250 + k * 2))))
  expect finish(edit playing)
    == "There's no link, since word 2 of the note 2 pages up leaves the card no line to judge."
}
