import shading { vec2 }
import ./play/ghost { Ghost }
import ./play/hand { Tool }
import ./play/helpers { drag, zigzag }
import ./rules/press { Pressure }

test "the ending is told only once every note has been read" {
  var playing = Game(), helper = Ghost(playing)
  helper.work(edit playing, 10)
  expect verdict_on(playing) == "1 of 7 recovered."

  while playing.evidence.any(note => note.has_any(:hidden)) {
    expect verdict_on(playing).ends_with("of 7 recovered.")
    helper.work(edit playing, 1)
  }

  expect verdict_on(playing) == "So it wasn't a getaway. She said yes, and they caught the ferry."
}

test "the verdict says when the pencil is used up" {
  set_time_limit(120s)
  var playing = Game()
  for _ in 0..5 {
    for tool in [Tool.pencil, Tool.putty] {
      drag(edit playing, tool, 100, zigzag(vec2(0, 0), 799, 10, 60))
    }
  }

  playing.examine()
  expect verdict_on(playing) == "0 of 7 recovered. 7 crushed for good. The pencil is used up."
}

// The line runs through "Sell the watch." on a new hotel page.
fn struck_through(pressure: Pressure) -> Game {
  var playing = Game()
  drag(edit playing, :pencil, pressure, [vec2(435, 402), vec2(750, 382)])
  playing.examine()
  playing
}

fn verdict_after_line(pressure: Pressure) -> Text { verdict_on(struck_through(pressure)) }

test verdict_after_line {
  60 => "0 of 7 recovered."
  70 => "0 of 7 recovered. 1 damaged."
  90 => "0 of 7 recovered. 1 crushed for good."
}

// The words that aren't ordinary blanks on the card.
fn marks_after_line(pressure: Pressure) -> Text {
  words = struck_through(pressure).evidence.flat_map(note => entry_for(note).words)
  marked = words.filter(word => word.finding != :hidden)
  marked.map(word => "{word.text} {word.finding.name}").join(", ")
}

test marks_after_line {
  60 => ""
  70 => "Sell damaged, the damaged, watch. damaged"
  90 => "Sell damaged, the lost, watch. lost"
}

test "the verdict counts the damaged notes after the crushed ones" {
  var playing = struck_through(90)
  for at in [vec2(300, 525), vec2(80, 130)] {
    playing.lift_hand()
    drag(edit playing, :pencil, 70, [at])
  }

  playing.examine()
  expect verdict_on(playing) == "0 of 7 recovered. 1 crushed for good. 2 damaged."
}
