// What someone should know about a recolored variant, though it's no reason to hold it.
import json { Json }
import ./artwork { Artwork, Shape }
import ./color { Color }
import ./holds
import ./palette { Mapping }

pub type Warning =
  | locked(Kept)     // A partner's mark keeps a color that the mapping would have replaced.
  | unmatched(Kept)  // The fill isn't like any old color, so it stays.
  | ambiguous(Guess)
  | unchecked_lettering(Unchecked)
  | nearly_merged(NearMerge)

pub Warning is Json { tag = :member("kind") }

pub data Kept { shape: Text, fill: Color }
pub data Guess { shape: Text, fill: Color, taken_for: Color, also_fits: Color }

// Lettering that has nothing behind it, so that its contrast depends on where it's placed.
pub data Unchecked { shape: Text }

// Two touching shapes that could be told apart, and the new fills that make them look like one.
pub data NearMerge { shape: Text, touches: Text, fill: Color, other_fill: Color }

// Fills that are no further apart than this look the same, whatever the mapping's tolerance is.
const alike_within = 6

pub fn find_warnings(artwork: Artwork, mapping: Mapping, fills: [Color]) -> List<Warning> {
  require fills.size == artwork.shapes.size
  claim every warning in result {
    any at in 0..fills.size { applies_to(warning, artwork, mapping, fills, at) }
  }

  claim every at in 0..fills.size {
    every warning: Warning {
      if applies_to(warning, artwork, mapping, fills, at) { result.has(warning) }
    }
  }

  is_checked = holds.checked_lettering(artwork, fills)
  var warnings = List<Warning>()
  for at, shape in artwork.shapes {
    if fill_warning(shape, mapping) is some(warning) { warnings.push(warning) }
    if shape.lettering and not is_checked[at] {
      warnings.push(:unchecked_lettering(Unchecked { shape: shape.name }))
    }
  }

  warnings + find_near_merges(artwork, fills).map(near => Warning.nearly_merged(near))
}

fn find_near_merges(artwork: Artwork, fills: [Color]) -> List<NearMerge> {
  require fills.size == artwork.shapes.size

  artwork.contacts().filter_map(((at, other)) => {
    (a, b) = (artwork.shapes[at], artwork.shapes[other])
    was_distinct = a.fill.distance(b.fill) > alike_within
    if not was_distinct or not 0 < fills[at].distance(fills[other]) <= alike_within { return none }
    NearMerge { shape: a.name, touches: b.name, fill: fills[at], other_fill: fills[other] }
  })
}

fn fill_warning(shape: Shape, mapping: Mapping) -> Warning? {
  Shape { name, fill, locked, .. } = shape
  match mapping.recognize(fill) {
    none if locked => none
    none => :unmatched(Kept { shape: name, fill })
    some(found) if locked => if found.new_fill() == fill {
      none
    } else {
      :locked(Kept { shape: name, fill })
    }
    some(found) => {
      also_fits = try mapping.rival(fill, found)
      :ambiguous(Guess { shape: name, fill, taken_for: found.from, also_fits })
    }
  }
}

// What README.md says of each warning, for the shape at one position.
spec fn applies_to(
  warning: Warning,
  artwork: Artwork,
  mapping: Mapping,
  fills: [Color],
  at: Int,
) -> Bool {
  require fills.size == artwork.shapes.size and 0 <= at < fills.size

  Shape { name, fill, locked, lettering, .. } = artwork.shapes[at]
  match warning {
    :locked(kept) => kept == Kept { shape: name, fill }
      and locked
      and mapping.recognize(fill) is some(found)
      and found.new_fill() != fill
    :unmatched(kept) =>
      kept == Kept { shape: name, fill } and not locked and mapping.recognize(fill) is none
    :ambiguous(guess) => guess.shape == name
      and guess.fill == fill
      and not locked
      and mapping.recognize(fill) is some(found)
      and guess.taken_for == found.from
      and guess.also_fits == mapping.rival(fill, found)
    :unchecked_lettering(unchecked) =>
      unchecked.shape == name and lettering and not holds.has_backdrop(artwork, fills, at)
    :nearly_merged(near) => any other in artwork.shapes[at].touches {
      artwork.is_first_to_list(at, other)
        and (near.shape, near.touches) == (name, artwork.shapes[other].name)
        and (near.fill, near.other_fill) == (fills[at], fills[other])
        and fill.distance(artwork.shapes[other].fill) > 6
        and near.fill != near.other_fill
        and near.fill.distance(near.other_fill) <= 6
    }
  }
}
