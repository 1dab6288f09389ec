import ../rules/grid { Column, Row }

fn typed(note: Str, x: Column, y: Row) -> Sheet { Sheet { note, start: Spot { x, y } } }

fn drawn(caption: Str, corners: [(Column, Row)]) -> Sheet {
  var marks = List<Mark>()
  for k, (x, y) in corners { marks.push(Mark { at: Spot { x, y }, is_joined: k > 0 }) }
  Sheet { start: Spot { x: 0, y: 0 }, caption, marks }
}

fn birthday() -> Mystery {
  Manuscript {
    title: "FOR YOU",
    ending: "Happy birthday!",
    sheets: [
      typed("Look in the blue teapot", 60, 500),
      drawn("a slice of cake", [(500, 200), (700, 200), (600, 350), (500, 200)]),
      typed("Not the shed", 60, 140),
    ],
  }
}

fn listed(story: Story) -> List<Text> {
  story.notes.map(note => {
    "{note.sheets_above} {note.kind.name}: {note.figures.map(figure => figure.text).join("|")}"
  })
}

test "the last sheet is nearest, and is listed first" {
  story = story_of(birthday())
  expect listed(story)
    == ["1 words: Not|the|shed", "2 drawing: a slice of cake", "3 words: Look|in|the|blue|teapot"]
  expect story.letterhead == "FOR YOU" and story.ending == "Happy birthday!"
  expect story.setting == "Someone wrote on the pages above this one, and tore them off."
}

test "a sheet's words come before its drawing, and what's left blank takes the usual wording" {
  both = Sheet { ..typed("Dig here", 60, 300), marks: drawn("", [(9, 9)]).marks }
  story = story_of(Manuscript { title: " ", setting: "At sea.", sheets: [both] })
  expect listed(story) == ["1 words: Dig|here", "1 drawing: your own hand"]
  expect story.letterhead == "THE SHEET BELOW" and story.setting == "At sea."
  expect story.ending == "There it is. Next time, tear off the page before you write."
}

test "a manuscript isn't ready with no sheet, an empty one, or anything that's refused" {
  ready: Manuscript = birthday()
  unready = each(
    Manuscript { sheets: [] },
    Manuscript { sheets: ready.sheets + [typed(" ", 60, 300)] },
    Manuscript { sheets: ready.sheets + [typed("café", 60, 300)] },
    Manuscript { sheets: ready.sheets + [drawn("x".repeat(31), [(9, 9)])] },
    Manuscript { ..ready, title: "A/B" },
    Manuscript { ..ready, ending: "x".repeat(121) },
  )
  expect not unready.is_ready()
}

test "a lifted pen starts a new stroke, unless it lands where it left off" {
  (a, b, c) = (Spot { x: 1, y: 1 }, Spot { x: 5, y: 1 }, Spot { x: 5, y: 9 })
  var marks = List<Mark>()
  for (from, to) in [(a, a), (a, b), (b, b), (b, c), (a, a)] { ink.add_line(edit marks, from, to) }
  expect ink.strokes_of(marks).map(stroke => stroke.size) == [3, 1]
}
