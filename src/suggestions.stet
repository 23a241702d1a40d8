// The colors that would lift a shape's holds, if a designer touched it up.
part of holds

// `holds_left` counts the holds that don't name the shape, which its touch-up can't change.
pub data Suggestion is Json { shape: Text, fills: List<Color>, holds_left: Int }

pub fn find_suggestions(
  artwork: Artwork,
  fills: [Color],
  palette: [Color],
  limit: Contrast,
) -> List<Suggestion> {
  require fills.size == artwork.shapes.size

  holds = find_holds(artwork, fills, limit)
  (grounds, contacts) = (find_grounds(artwork), artwork.contacts())
  var suggestions = List<Suggestion>()
  for at, shape in artwork.shapes {
    if shape.locked or not holds.any(hold => hold.names(shape.name)) { continue }

    // There may be 51,000 colors to try, so only the shape's own pairs are judged again.
    own = contacts.filter(((first, second)) => first == at or second == at)
    suggestions.push(Suggestion {
      shape: shape.name,
      fills: palette.filter(
        color => is_clear(artwork, grounds, refilled(fills, at, color), own, limit)
      ),
      holds_left: holds.count(hold => not hold.names(shape.name)),
    })
  }

  suggestions
}

pub fn Hold.names(self, name: Str) -> Bool {
  match self {
    :merged(merge) => merge.shape == name or merge.touches == name
    :low_contrast(low) => low.shape == name or low.touches == name
  }
}

fn refilled(fills: [Color], at: Size, color: Color) -> List<Color> {
  var tried = copy fills
  tried[at] = color
  tried
}

// Says whether none of these pairs would be held.
fn is_clear(
  artwork: Artwork,
  grounds: [List<Size>],
  fills: [Color],
  contacts: [(Size, Size)],
  limit: Contrast,
) -> Bool {
  proved require are_grounds(grounds, artwork)

  contacts.all(((at, other)) => {
    var holds = List<Hold>()
    add_holds(edit holds, artwork, grounds, fills, at, other, limit)
    holds.is_empty()
  })
}
