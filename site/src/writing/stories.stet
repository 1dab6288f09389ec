// The pads that the player is given. Each one's last secret is in its faintest note.
import shading { vec2 }
import ./handwriting { Style }
import ./notes { Note, SheetsAbove, Story }
import ./sketches

// The stories come round again after the last.
pub fn numbered(number: Size) -> Story {
  match number % 4 {
    0 => hotel()
    1 => kitchen()
    2 => museum()
    else => observatory()
  }
}

// x and y are where the first line starts, in cells.
fn words(sheets_above: SheetsAbove, x: F32, y: F32, tilt: F32, text: Str) -> Note {
  Note { kind: :words, sheets_above, figures: Style { start: vec2(x, y), tilt }.write(text) }
}

// x and y are its bottom left corner.
fn drawing(sheets_above: SheetsAbove, x: F32, y: F32, caption: Str, path: Str) -> Note {
  style = Style { start: vec2(x, y), scale: 5, tilt: (x - y) / 6000, slant: 0 }
  Note { kind: :drawing, sheets_above, figures: [style.draw(caption, path)] }
}

fn hotel() -> Story {
  Story {
    letterhead: "HOTEL MERIDIAN",
    setting: "The guest in room 12 left in a hurry, and took his notes with him.",
    ending: "So it wasn't a getaway. She said yes, and they caught the ferry.",
    notes: [
      words(1, 60, 140, -0.05, "Meet me at the / lighthouse, 9 pm"),
      drawing(1, 570, 280, "a lighthouse", sketches.lighthouse),
      words(2, 55, 290, 0.05, "ferry 6:40 / two tickets"),
      drawing(2, 345, 335, "a ferry", sketches.boat),
      words(3, 440, 415, -0.07, "Sell the watch. / Tell no one!"),
      drawing(4, 90, 550, "a diamond ring", sketches.ring),
      words(5, 290, 540, 0.02, "Ask her tonight"),
    ],
  }
}

fn kitchen() -> Story {
  Story {
    letterhead: "THINGS TO DO",
    setting: "The family has been whispering all week. This pad hangs by the fridge.",
    ending: "Gran had a pencil too. She was very surprised, and rather good at it.",
    notes: [
      words(1, 330, 125, 0.04, "eggs, flour, jam, / 80 candles"),
      drawing(1, 80, 250, "a birthday cake", sketches.cake),
      words(2, 300, 275, -0.05, "Keep Gran out / until six!"),
      words(3, 55, 378, 0.04, "The cat ate / the first cake"),
      drawing(3, 600, 410, "a contented cat", sketches.cat),
      drawing(4, 70, 560, "a pair of spectacles", sketches.spectacles),
      words(5, 340, 500, -0.03, "I know, dears. / I'll act surprised"),
    ],
  }
}

fn museum() -> Story {
  Story {
    letterhead: "GALLERY CAFE",
    setting: "Two customers sat for hours across from the museum, and left only this.",
    ending: "The thieves put it back the next night. Nobody has noticed either visit.",
    notes: [
      words(1, 55, 130, 0.03, "Guard naps from / 2:15 to 2:40"),
      drawing(1, 540, 215, "a floor plan, with an X", sketches.floor_plan),
      drawing(2, 70, 390, "a painting of a sunflower", sketches.painting),
      words(2, 260, 300, -0.06, "Swap it for / our best fake"),
      drawing(3, 590, 370, "a key", sketches.key),
      words(4, 370, 430, 0.03, "Van waits at 3"),
      words(5, 70, 505, -0.02, "Bad news, Max. / Theirs was a fake too"),
    ],
  }
}

fn observatory() -> Story {
  Story {
    letterhead: "MT. WREN OBSERVATORY",
    setting: "The night shift called a press conference, and then called it off.",
    ending: "The signal stopped when the canteen closed. The search goes on.",
    notes: [
      words(1, 290, 135, -0.04, "The signal is back! / 90 seconds long"),
      drawing(1, 70, 275, "a radio telescope", sketches.dish),
      words(2, 270, 275, 0.04, "Always at noon. / From Saturn?"),
      drawing(3, 610, 350, "a ringed planet", sketches.planet),
      words(3, 60, 415, -0.04, "Draft Nobel speech"),
      drawing(4, 580, 540, "a microwave oven", sketches.microwave),
      words(5, 80, 500, 0.02, "It stops when / Bob's soup is done"),
    ],
  }
}
