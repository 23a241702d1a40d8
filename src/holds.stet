// The reasons to hold a recolored variant back: shapes that merge, and lettering that's too faint.
import json { Json }
import ./artwork { Artwork }
import ./color { Color, Contrast, contrast }

pub type Hold = merged(Merge) | low_contrast(LowContrast)
pub Hold is Json { tag = :member("kind") }

pub data Merge { shape: Text, touches: Text, fill: Color }

// `was` is the contrast before the rollover.
pub data LowContrast {
  shape: Text,
  touches: Text,
  contrast: Contrast,
  was: Contrast,
  limit: Contrast,
}

// One shape, before and after.
data Layer { name: Str, lettering: Bool, before: Color, after: Color }

pub fn find_holds(artwork: Artwork, fills: [Color], limit: Contrast) -> List<Hold> {
  require fills.size == artwork.shapes.size
  claim result.is_empty() == is_sound(artwork, fills, limit)

  var holds = List<Hold>()
  for at, shape in artwork.shapes {
    for other in shape.touches {
      // If both shapes list each other, the pair is reported once.
      if other < at and artwork.shapes[other].touches.has(at) { continue }
      add_holds(edit holds, layer(artwork, fills, at), layer(artwork, fills, other), limit)
    }
  }

  holds
}

fn layer(artwork: Artwork, fills: [Color], at: Size) -> Layer {
  shape = artwork.shapes[at]
  Layer { name: shape.name, lettering: shape.lettering, before: shape.fill, after: fills[at] }
}

fn add_holds(edit holds: List<Hold>, a: Layer, b: Layer, limit: Contrast) {
  if a.before != b.before and a.after == b.after {
    holds.push(:merged(Merge { shape: a.name, touches: b.name, fill: a.after }))
  }

  if not is_read_against(a, b) and not is_read_against(b, a) { return }
  ratio = contrast(a.after, b.after)
  if ratio >= limit { return }
  (shape, touches) = if a.lettering { (a.name, b.name) } else { (b.name, a.name) }
  was = contrast(a.before, b.before)
  holds.push(:low_contrast(LowContrast { shape, touches, contrast: ratio, was, limit }))
}

// Letters of one color that touch, as in a script face, are read as one figure.
fn is_read_against(letters: Layer, other: Layer) -> Bool {
  is_joined = other.lettering and letters.before == other.before and letters.after == other.after
  letters.lettering and not is_joined
}

// Says for each shape whether it's lettering that touches something to be read against.
pub fn checked_lettering(artwork: Artwork, fills: [Color]) -> List<Bool> {
  require fills.size == artwork.shapes.size

  var is_checked = List.filled(fills.size, false)
  for at, shape in artwork.shapes {
    for other in shape.touches {
      (a, b) = (layer(artwork, fills, at), layer(artwork, fills, other))
      if is_read_against(a, b) { is_checked[at] = true }
      if is_read_against(b, a) { is_checked[other] = true }
    }
  }

  is_checked
}

// The spec's two rules, for every pair of shapes that touch.
pub spec fn is_sound(artwork: Artwork, fills: [Color], limit: Contrast) -> Bool {
  fills.size == artwork.shapes.size and every at in 0..fills.size {
    every other in artwork.shapes[at].touches { is_sound_pair(artwork, fills, at, other, limit) }
  }
}

spec fn is_sound_pair(
  artwork: Artwork,
  fills: [Color],
  at: Int,
  other: Int,
  limit: Contrast,
) -> Bool {
  a = artwork.shapes.get(at) else return false
  b = artwork.shapes.get(other) else return false
  new_a = fills.get(at) else return false
  new_b = fills.get(other) else return false
  if new_a == new_b and a.fill != b.fill { return false }
  if new_a == new_b and a.lettering and b.lettering { return true }
  not (a.lettering or b.lettering) or contrast(new_a, new_b) >= limit
}
