// What someone should know about a recolored variant, though it's no reason to hold it.
import json { Json }
import ./artwork { Artwork, Shape }
import ./color { Color }
import ./holds
import ./palette { Mapping }

pub type Warning =
  | locked(Kept)     // A partner's mark keeps a color that the mapping would have replaced.
  | unmatched(Kept)  // The fill isn't like any old color, so it stays.
  | ambiguous(Guess)
  | unchecked_lettering(Unchecked)

pub Warning is Json { tag = :member("kind") }

pub data Kept { shape: Text, fill: Color }
pub data Guess { shape: Text, fill: Color, taken_for: Color, also_fits: Color }

// Lettering that has nothing behind it, so that its contrast depends on where it's placed.
pub data Unchecked { shape: Text }

pub fn find_warnings(artwork: Artwork, mapping: Mapping, fills: [Color]) -> List<Warning> {
  require fills.size == artwork.shapes.size

  is_checked = holds.checked_lettering(artwork, fills)
  var warnings = List<Warning>()
  for at, shape in artwork.shapes {
    if fill_warning(shape, mapping) is some(warning) { warnings.push(warning) }
    if shape.lettering and not is_checked[at] {
      warnings.push(:unchecked_lettering(Unchecked { shape: shape.name }))
    }
  }

  warnings
}

fn fill_warning(shape: Shape, mapping: Mapping) -> Warning? {
  Shape { name, fill, locked, .. } = shape
  match mapping.recognize(fill) {
    none if locked => none
    none => :unmatched(Kept { shape: name, fill })
    some(found) if locked => if found.new_fill() == fill {
      none
    } else {
      :locked(Kept { shape: name, fill })
    }
    some(found) => {
      also_fits = try mapping.rival(fill, found)
      :ambiguous(Guess { shape: name, fill, taken_for: found.from, also_fits })
    }
  }
}
