// The variants that several files' scenes upload, and a mapping for them.
import json
import ../artwork { Description }
import ../color { Color, white }
import ../names { Name }
import ../samples { gold, lettering, navy, red, shape }

pub data Logo is json.Json { name: Text, shapes: List<Description> }

pub const wordmark = Logo {
  name: "wordmark",
  shapes: [shape("field", navy), lettering("word", white, ["field"])],
}

pub const stacked = Logo { name: "stacked", shapes: wordmark.shapes.reversed() }
pub const icon = Logo { name: "icon", shapes: [shape("field", navy)] }

pub const badge = Logo {
  name: "badge",
  shapes: [
    shape("ring", navy, ["sun"]),
    shape("sun", gold),
    Description { name: "partner", fill: navy, locked: true },
  ],
}

pub fn badge_of(name: Name, fill: Color, locked: Bool) -> Logo {
  Logo { ..badge, shapes: [Description { name, fill, locked }] }
}

pub const locked_badge = badge_of("partner", navy, locked: true)
pub const unlocked_badge = badge_of("partner", navy, locked: false)

// Its palette is gold, navy, white and black.
pub const swap: List<(Color, Color)> = [(navy, gold), (gold, navy), (red, gold), (white, white)]

// The wordmark's warning, once its word is touched up to navy.
pub const word_in_navy =
  `{"kind":"touched_up","shape":"word","fill":"#1b3a6b","instead_of":"#ffffff"}`
