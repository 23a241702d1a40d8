// What the claims in suggestions.stet mean, and why a suggestion agrees with the holds that are
// found once it's applied. None of this is built.
part of holds

spec fn needs_suggestion(shape: Shape, holds: [Hold]) -> Bool {
  not shape.locked and any hold in holds { hold.names(shape.name) }
}

spec fn are_contacts(contacts: [(Size, Size)], artwork: Artwork) -> Bool {
  (every (at, other) in contacts { artwork.is_first_to_list(at, other) })
    and every at, shape in artwork.shapes {
      every other in shape.touches { contacts.has((at, other)) or contacts.has((other, at)) }
    }
}

spec fn are_lifts(
  lifts: [Color],
  artwork: Artwork,
  fills: [Color],
  at: Int,
  palette: [Color],
  limit: Contrast,
) -> Bool {
  require fills.size == artwork.shapes.size and 0 <= at < fills.size

  every color: Color {
    lifts.has(color)
      == (palette.has(color) and is_faultless(artwork, fills.with_item_at(at, color), at, limit))
  }
}

// No pair that this shape is in breaks a rule for holds.
spec fn is_faultless(artwork: Artwork, fills: [Color], at: Int, limit: Contrast) -> Bool {
  require fills.size == artwork.shapes.size

  every first, shape in artwork.shapes {
    every second in shape.touches {
      if first == at or second == at { pair(artwork, fills, first, second).fault_count(limit) == 0 }
    }
  }
}

proof fn a_hold_names_a_faulty_shape(artwork: Artwork, fills: [Color], at: Size, limit: Contrast) {
  require fills.size == artwork.shapes.size and at < fills.size and artwork.has_distinct_names()
  claim find_holds(artwork, fills, limit).any(hold => hold.names(artwork.shapes[at].name))
    == not is_faultless(artwork, fills, at, limit)
}

proof fn order_changes_no_fault(artwork: Artwork, fills: [Color], limit: Contrast) {
  require fills.size == artwork.shapes.size
  claim every at in 0..fills.size {
    every other in 0..fills.size {
      pair(artwork, fills, at, other).fault_count(limit)
        == pair(artwork, fills, other, at).fault_count(limit)
    }
  }
}

// Holds go by the new fills, and not by which of them are touch-ups.
proof fn touchups_change_no_fault(
  a: Artwork,
  b: Artwork,
  fills: [Color],
  at: Size,
  limit: Contrast,
) {
  require b.is_drawn_like(a) and fills.size == a.shapes.size
  claim every first in 0..fills.size {
    every second in 0..fills.size {
      pair(a, fills, first, second).fault_count(limit)
        == pair(b, fills, first, second).fault_count(limit)
    }
  }

  claim is_faultless(a, fills, at, limit) == is_faultless(b, fills, at, limit)
}

// `touched` and `tried` are the artwork and its new fills, once the shape at `at` has this color.
pub proof fn a_tried_color_agrees(
  artwork: Artwork,
  fills: [Color],
  palette: [Color],
  limit: Contrast,
  suggestion: Suggestion,
  at: Size,
  color: Color,
  touched: Artwork,
  tried: [Color],
) {
  require fills.size == artwork.shapes.size and at < fills.size and artwork.has_distinct_names()
  require touched.is_drawn_like(artwork) and tried == fills.with_item_at(at, color)
  require find_suggestions(artwork, fills, palette, limit).has(suggestion)
  require suggestion.shape == artwork.shapes[at].name
  require artwork.contacts() returns _ and find_holds(artwork, fills, limit) returns _
  require touched.contacts() returns _ and find_holds(touched, tried, limit) returns _

  spec after = find_holds(touched, tried, limit)
  claim suggestion.fills.has(color)
    == (palette.has(color) and not after.any(hold => hold.names(suggestion.shape)))
  claim if suggestion.fills.has(color) { after.size == suggestion.holds_left }

  touchups_change_no_fault(artwork, touched, tried, at, limit)
  prove touched.has_distinct_names()
  a_hold_names_a_faulty_shape(touched, tried, at, limit)
  prove are_lifts(suggestion.fills, artwork, fills, at, palette, limit)
  if suggestion.fills.has(color) {
    only_other_faults_are_left(artwork, fills, touched, tried, at, limit)
    prove after.size == pairs(touched, tried).sum(shapes => shapes.fault_count(limit))
    prove suggestion.holds_left
      == find_holds(artwork, fills, limit).count(hold => not hold.names(suggestion.shape))
    prove suggestion.holds_left
      == pairs(artwork, fills).sum(shapes => shapes.faults_without(artwork.shapes[at].name, limit))
  }
}

proof fn only_other_faults_are_left(
  artwork: Artwork,
  fills: [Color],
  touched: Artwork,
  tried: [Color],
  at: Size,
  limit: Contrast,
) {
  require fills.size == artwork.shapes.size and at < fills.size and artwork.has_distinct_names()
  require touched.is_drawn_like(artwork) and tried.size == fills.size
  require every i in 0..fills.size { i == at or tried[i] == fills[i] }
  require artwork.contacts() returns _ and touched.contacts() returns _
  require is_faultless(artwork, tried, at, limit)

  spec name = artwork.shapes[at].name
  claim pairs(touched, tried).sum(shapes => shapes.fault_count(limit))
    == pairs(artwork, fills).sum(shapes => shapes.faults_without(name, limit))

  touchups_change_no_contacts(touched, artwork)
  touchups_change_no_fault(artwork, touched, tried, at, limit)
  prove every (first, second) in artwork.contacts() {
    pair(artwork, tried, first, second).fault_count(limit)
      == pair(artwork, fills, first, second).faults_without(name, limit)
  }
}
