// The reasons to hold a recolored variant back: shapes that merge, and lettering that's too faint.
// It also finds the faint lettering that's let out with a warning.
part hold_rules, suggestions, suggestion_rules

import json { Json }
import ./artwork { Artwork, Shape, touchups_change_no_contacts }
import ./color { Color, Contrast, contrast }

pub type Hold = merged(Merge) | low_contrast(LowContrast)
pub Hold is Json { tag = :member("kind") }

pub data Merge { shape: Text, touches: Text, fill: Color }

// `was` is the contrast before the rollover.
pub data LowContrast {
  shape: Text,
  touches: Text,
  contrast: Contrast,
  was: Contrast,
  limit: Contrast,
}

// One shape, before and after.
data Layer { name: Str, lettering: Bool, before: Color, after: Color }

pub fn find_holds(artwork: Artwork, fills: [Color], limit: Contrast) -> List<Hold> {
  require fills.size == artwork.shapes.size
  claim result.is_empty() == is_sound(artwork, fills, limit)

  // No hold is left out.
  claim every at, shape in artwork.shapes {
    every other in shape.touches { lists_faults(result, pair(artwork, fills, at, other), limit) }
  }

  // Each hold is true of two shapes that touch.
  claim every hold in result { is_real(hold, artwork, fills, limit) }

  // There's just one for each fault.
  claim result.size == pairs(artwork, fills).sum(shapes => shapes.fault_count(limit))

  // That's so of the holds that don't name some shape, too. `a_tried_color_agrees` needs this to
  // prove that a suggestion's `holds_left` is how many holds would remain.
  claim every name: Text {
    result.count(hold => not hold.names(name))
      == pairs(artwork, fills).sum(shapes => shapes.faults_without(name, limit))
  }

  grounds = find_grounds(artwork)
  var holds = List<Hold>()
  contacts = artwork.contacts()
  for i, (at, other) in contacts {
    invariant every (first, second) in contacts[..i] {
      lists_faults(holds, pair(artwork, fills, first, second), limit)
    }

    invariant every hold in holds { is_real(hold, artwork, fills, limit) }
    invariant holds.size == pairs(artwork, fills)[..i].sum(shapes => shapes.fault_count(limit))
    invariant every name: Text {
      holds.count(hold => not hold.names(name))
        == pairs(artwork, fills)[..i].sum(shapes => shapes.faults_without(name, limit))
    }

    add_holds(edit holds, artwork, grounds, fills, at, other, limit)
  }

  prove every (at, other) in contacts {
    lists_faults(holds, pair(artwork, fills, other, at), limit)
  } by {
    faults_are_listed_both_ways(holds, artwork, fills, at, other, limit)
  }

  holds
}

// Returns the lettering that's below the limit, and isn't held for it.
pub fn find_faint_lettering(
  artwork: Artwork,
  fills: [Color],
  limit: Contrast,
) -> List<LowContrast> {
  require fills.size == artwork.shapes.size
  claim every low in result {
    any (at, other) in artwork.contacts() {
      is_faint_lettering(low, artwork, fills, at, other, limit)
    }
  }

  claim every (at, other) in artwork.contacts() {
    every low: LowContrast {
      if is_faint_lettering(low, artwork, fills, at, other, limit) { result.has(low) }
    }
  }

  // There's just one for each such pair.
  claim result.size
    == pairs(artwork, fills).count(shapes => shapes.is_too_faint(limit) and shapes.is_excused)

  grounds = find_grounds(artwork)
  var faint = List<LowContrast>()
  for (at, other) in artwork.contacts() {
    if not may_be_faint(artwork, grounds, at, other) { continue }
    (a, b) = (layer(artwork, fills, at), layer(artwork, fills, other))
    if low_contrast(a, b, limit) is some(low) { faint.push(low) }
  }

  faint
}

fn layer(artwork: Artwork, fills: [Color], at: Size) -> Layer {
  shape = artwork.shapes[at]
  Layer { name: shape.name, lettering: shape.lettering, before: shape.fill, after: fills[at] }
}

fn add_holds(
  edit holds: List<Hold>,
  artwork: Artwork,
  grounds: [List<Size>],
  fills: [Color],
  at: Size,
  other: Size,
  limit: Contrast,
) {
  require fills.size == artwork.shapes.size and at < fills.size and other < fills.size
  proved require are_grounds(grounds, artwork)
  spec shapes = pair(artwork, fills, at, other)
  claim holds.size == (old holds).size + shapes.fault_count(limit)
  claim every name: Text {
    holds.count(hold => not hold.names(name))
      == (old holds).count(hold => not hold.names(name)) + shapes.faults_without(name, limit)
  }

  claim lists_faults(holds, shapes, limit)
  claim every hold in old holds { holds.has(hold) }
  claim every hold in holds { (old holds).has(hold) or is_about(hold, shapes, limit) }

  (a, b) = (layer(artwork, fills, at), layer(artwork, fills, other))
  if a.before != b.before and a.after == b.after {
    holds.push(:merged(Merge { shape: a.name, touches: b.name, fill: a.after }))
  }

  if may_be_faint(artwork, grounds, at, other) { return }
  if low_contrast(a, b, limit) is some(low) { holds.push(:low_contrast(low)) }
}

fn low_contrast(a: Layer, b: Layer, limit: Contrast) -> LowContrast? {
  if not is_read_against(a, b) and not is_read_against(b, a) { return none }
  ratio = contrast(a.after, b.after)
  if ratio >= limit { return none }
  (shape, touches) = if a.lettering { (a.name, b.name) } else { (b.name, a.name) }
  LowContrast { shape, touches, contrast: ratio, was: contrast(a.before, b.before), limit }
}

// A partner's mark isn't ours to change, and letters on one ground are taken to stand side by side.
fn may_be_faint(artwork: Artwork, grounds: [List<Size>], at: Size, other: Size) -> Bool {
  require at < artwork.shapes.size and other < artwork.shapes.size
  proved require are_grounds(grounds, artwork)
  claim result == is_excused(artwork, at, other)

  (artwork.shapes[at].locked and artwork.shapes[other].locked)
    or grounds[at].any(ground => grounds[other].has(ground))
}

// Lists each shape's grounds. Only lettering has any: the shapes that it touches and that aren't
// lettering.
fn find_grounds(artwork: Artwork) -> List<List<Size>> {
  claim are_grounds(result, artwork)

  var grounds = List.filled(artwork.shapes.size, List<Size>())
  contacts = artwork.contacts()
  for i, (at, other) in contacts {
    invariant every letters in 0..grounds.size {
      every ground in grounds[letters] { stands_on(artwork, letters, ground) }
    }

    invariant every (first, second) in contacts[..i] {
      (not stands_on(artwork, first, second) or grounds[first].has(second))
        and (not stands_on(artwork, second, first) or grounds[second].has(first))
    }

    (a, b) = (artwork.shapes[at], artwork.shapes[other])
    if a.lettering and not b.lettering { grounds[at].push(other) }
    if b.lettering and not a.lettering { grounds[other].push(at) }
  }

  grounds
}

// Letters of one color that touch, as in a script face, are read as one figure.
fn is_read_against(letters: Layer, other: Layer) -> Bool {
  is_joined = other.lettering and letters.before == other.before and letters.after == other.after
  letters.lettering and not is_joined
}

// Says for each shape whether it's lettering that touches something to be read against.
pub fn checked_lettering(artwork: Artwork, fills: [Color]) -> List<Bool> {
  require fills.size == artwork.shapes.size
  claim result.size == fills.size
  claim every at in 0..fills.size { result[at] == has_backdrop(artwork, fills, at) }

  var is_checked = List.filled(fills.size, false)
  for at, shape in artwork.shapes {
    invariant every done in 0..at {
      every other in artwork.shapes[done].touches { marks(is_checked, artwork, fills, done, other) }
    }

    for other in shape.touches {
      (a, b) = (layer(artwork, fills, at), layer(artwork, fills, other))
      if is_read_against(a, b) { is_checked[at] = true }
      if is_read_against(b, a) { is_checked[other] = true }
    }
  }

  is_checked
}
