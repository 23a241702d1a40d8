// The reasons to hold a recolored variant back: shapes that merge, and lettering that's too faint.
part hold_rules

import json { Json }
import ./artwork { Artwork, Shape }
import ./color { Color, Contrast, contrast }

pub type Hold = merged(Merge) | low_contrast(LowContrast)
pub Hold is Json { tag = :member("kind") }

pub data Merge { shape: Text, touches: Text, fill: Color }

// `was` is the contrast before the rollover.
pub data LowContrast {
  shape: Text,
  touches: Text,
  contrast: Contrast,
  was: Contrast,
  limit: Contrast,
}

// One shape, before and after.
data Layer { name: Str, lettering: Bool, before: Color, after: Color }

pub fn find_holds(artwork: Artwork, fills: [Color], limit: Contrast) -> List<Hold> {
  require fills.size == artwork.shapes.size
  claim result.is_empty() == is_sound(artwork, fills, limit)

  // No hold is left out.
  claim every at, shape in artwork.shapes {
    every other in shape.touches { lists_faults(result, pair(artwork, fills, at, other), limit) }
  }

  // Each hold is true of two shapes that touch.
  claim every hold in result { is_real(hold, artwork, fills, limit) }

  // There's just one for each fault.
  claim result.size == pairs(artwork, fills).sum(shapes => shapes.fault_count(limit))

  var holds = List<Hold>()
  for (at, other) in artwork.contacts() { add_holds(edit holds, artwork, fills, at, other, limit) }

  holds
}

fn layer(artwork: Artwork, fills: [Color], at: Size) -> Layer {
  shape = artwork.shapes[at]
  Layer { name: shape.name, lettering: shape.lettering, before: shape.fill, after: fills[at] }
}

fn add_holds(
  edit holds: List<Hold>,
  artwork: Artwork,
  fills: [Color],
  at: Size,
  other: Size,
  limit: Contrast,
) {
  require fills.size == artwork.shapes.size and at < fills.size and other < fills.size
  spec shapes = pair(artwork, fills, at, other)
  claim holds.size == (old holds).size + shapes.fault_count(limit)
  claim lists_faults(holds, shapes, limit)
  claim every hold in old holds { holds.has(hold) }
  claim every hold in holds { (old holds).has(hold) or is_about(hold, shapes, limit) }

  (a, b) = (layer(artwork, fills, at), layer(artwork, fills, other))
  if a.before != b.before and a.after == b.after {
    holds.push(:merged(Merge { shape: a.name, touches: b.name, fill: a.after }))
  }

  if not is_read_against(a, b) and not is_read_against(b, a) { return }
  ratio = contrast(a.after, b.after)
  if ratio >= limit { return }
  (shape, touches) = if a.lettering { (a.name, b.name) } else { (b.name, a.name) }
  was = contrast(a.before, b.before)
  holds.push(:low_contrast(LowContrast { shape, touches, contrast: ratio, was, limit }))
}

// Letters of one color that touch, as in a script face, are read as one figure.
fn is_read_against(letters: Layer, other: Layer) -> Bool {
  is_joined = other.lettering and letters.before == other.before and letters.after == other.after
  letters.lettering and not is_joined
}

// Says for each shape whether it's lettering that touches something to be read against.
pub fn checked_lettering(artwork: Artwork, fills: [Color]) -> List<Bool> {
  require fills.size == artwork.shapes.size
  claim result.size == fills.size
  claim every at in 0..fills.size { result[at] == has_backdrop(artwork, fills, at) }

  var is_checked = List.filled(fills.size, false)
  for at, shape in artwork.shapes {
    invariant every done in 0..at {
      every other in artwork.shapes[done].touches { marks(is_checked, artwork, fills, done, other) }
    }

    for i, other in shape.touches {
      invariant every done in 0..at {
        every listed in artwork.shapes[done].touches {
          marks(is_checked, artwork, fills, done, listed)
        }
      }

      invariant every done in 0..i { marks(is_checked, artwork, fills, at, shape.touches[done]) }

      (a, b) = (layer(artwork, fills, at), layer(artwork, fills, other))
      if is_read_against(a, b) { is_checked[at] = true }
      if is_read_against(b, a) { is_checked[other] = true }
    }
  }

  is_checked
}
