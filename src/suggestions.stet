// The colors that would lift a shape's holds, if a designer touched it up.
part of holds

// `holds_left` counts the holds that don't name the shape, which its touch-up can't change.
pub data Suggestion is Json { shape: Text, fills: List<Color>, holds_left: Int }

pub fn find_suggestions(
  artwork: Artwork,
  fills: [Color],
  palette: [Color],
  limit: Contrast,
) -> List<Suggestion> {
  require fills.size == artwork.shapes.size

  // There's one for each unlocked shape that a hold names, in order.
  spec found = find_holds(artwork, fills, limit)
  claim result.map(suggestion => suggestion.shape)
    == artwork.shapes.filter(shape => needs_suggestion(shape, found)).map(shape => shape.name)

  claim every suggestion in result {
    suggestion.holds_left == found.count(hold => not hold.names(suggestion.shape))
  }

  claim every suggestion in result {
    any at, shape in artwork.shapes {
      shape.name == suggestion.shape
        and are_lifts(suggestion.fills, artwork, fills, at, palette, limit)
    }
  }

  holds = find_holds(artwork, fills, limit)
  (grounds, contacts) = (find_grounds(artwork), artwork.contacts())
  var suggestions = List<Suggestion>()
  for at, shape in artwork.shapes {
    if shape.locked or not holds.any(hold => hold.names(shape.name)) { continue }
    suggestions.push(Suggestion {
      shape: shape.name,
      fills: find_lifts(artwork, grounds, contacts, fills, at, palette, limit),
      holds_left: holds.count(hold => not hold.names(shape.name)),
    })
  }

  suggestions
}

pub fn Hold.names(self, name: Str) -> Bool {
  match self {
    :merged(merge) => merge.shape == name or merge.touches == name
    :low_contrast(low) => low.shape == name or low.touches == name
  }
}

// Returns the colors with which the shape at this position would have no hold. A variant may have
// 51,000 to try, so only the shape's own pairs are judged again.
fn find_lifts(
  artwork: Artwork,
  grounds: [List<Size>],
  contacts: [(Size, Size)],
  fills: [Color],
  at: Size,
  palette: [Color],
  limit: Contrast,
) -> List<Color> {
  require fills.size == artwork.shapes.size and at < fills.size
  proved require are_grounds(grounds, artwork) and are_contacts(contacts, artwork)
  claim are_lifts(result, artwork, fills, at, palette, limit)

  own = contacts.filter(((first, second)) => first == at or second == at)
  palette.filter(color => {
    var tried = copy fills
    tried[at] = color
    proof order_changes_no_fault(artwork, tried, limit)
    prove tried == fills.with_item_at(at, color)
    is_clear(artwork, grounds, tried, own, limit)
  })
}

// Says whether none of these pairs would be held.
fn is_clear(
  artwork: Artwork,
  grounds: [List<Size>],
  fills: [Color],
  contacts: [(Size, Size)],
  limit: Contrast,
) -> Bool {
  require fills.size == artwork.shapes.size
  proved require are_grounds(grounds, artwork)
  proved require every (at, other) in contacts { at < fills.size and other < fills.size }
  claim result
    == every (at, other) in contacts { pair(artwork, fills, at, other).fault_count(limit) == 0 }

  contacts.all(((at, other)) => {
    var holds = List<Hold>()
    add_holds(edit holds, artwork, grounds, fills, at, other, limit)
    holds.is_empty()
  })
}
