// What a mapping and a designer's touch-ups do to a variant's fills.
import json { Json }
import ./artwork { Artwork, Shape }
import ./color { Color, Strength, Tolerance }
import ./mappings { Likeness, Mapping, is_near }
import ./tints { is_tint }

// Returns each shape's new fill. The artwork itself is never changed, so no fill is mapped twice.
pub fn new_fills(artwork: Artwork, mapping: Mapping) -> List<Color> {
  claim result.size == artwork.shapes.size
  claim every at, shape in artwork.shapes { is_mapped_once(shape, mapping, result[at]) }

  // Unless it's touched up, a fill changes only if it's like a color that the client is giving up.
  claim every at, shape in artwork.shapes {
    shape.touchup is not none or result[at] == shape.fill or any entry in mapping.colors {
      entry.to != entry.from and is_like(shape.fill, entry.from, mapping.tolerance)
    }
  }

  artwork.shapes.map(shape => new_fill(shape, mapping))
}

pub spec fn is_mapped_once(shape: Shape, mapping: Mapping, fill: Color) -> Bool {
  if shape.locked { return fill == shape.fill }
  if shape.touchup is some(chosen) { return fill == chosen }
  fill == (mapping.recognize(shape.fill).map(found => found.new_fill()) else shape.fill)
    and every entry in mapping.colors {
      if entry.from == shape.fill { fill == entry.to }
    }
}

spec fn is_like(fill: Color, base: Color, tolerance: Tolerance) -> Bool {
  is_near(fill, base, tolerance)
    or any strength: Strength { is_tint(fill, base, strength, tolerance) }
}

fn new_fill(shape: Shape, mapping: Mapping) -> Color {
  shape.touchup else mapped_fill(shape, mapping)
}

// The fill that a shape gets if it isn't touched up.
pub fn mapped_fill(shape: Shape, mapping: Mapping) -> Color {
  if shape.locked { return shape.fill }
  found = mapping.recognize(shape.fill) else return shape.fill
  found.new_fill()
}

// A fill that's replaced, and the old color that it was recognized as, unless it's touched up.
pub data Replacement is Json {
  shape: Text,
  from: Color,
  to: Color,
  old_color: Color? = none,
  likeness: Likeness,
  strength: Strength? = none,
}

pub fn replacements(artwork: Artwork, mapping: Mapping) -> List<Replacement> {
  // The preview doesn't hide a replacement.
  claim every at, shape in artwork.shapes {
    to = new_fills(artwork, mapping)[at]
    if to != shape.fill {
      result.any(replacement => replacement.shape == shape.name and replacement.to == to)
    }
  }

  // It lists just the shapes whose fills change, once each and in order, and is true of each.
  spec replaced = artwork.shapes.filter(shape => is_replaced(shape, mapping))
  claim result.size == replaced.size
    and every at, shape in replaced { is_replacement_of(result[at], shape, mapping) }

  // Nobody is told that a partner's mark will change, or of a color that won't go out.
  claim every replacement in result {
    if new_fills(artwork, mapping) returns fills {
      any at, shape in artwork.shapes {
        shape.name == replacement.shape
          and not shape.locked
          and replacement.to != shape.fill
          and replacement.to == fills[at]
      }
    }
  }

  artwork.shapes.filter_map(shape => {
    to = new_fill(shape, mapping)
    if to == shape.fill { return none }
    if shape.touchup is not none {
      return Replacement { shape: shape.name, from: shape.fill, to, likeness: :touchup }
    }

    found = mapping.recognize(shape.fill) else panic("only a recognized fill is replaced")
    Replacement {
      shape: shape.name,
      from: shape.fill,
      to,
      old_color: found.from,
      likeness: found.likeness,
      strength: found.strength,
    }
  })
}

spec fn is_replaced(shape: Shape, mapping: Mapping) -> Bool {
  if shape.touchup is some(chosen) { return chosen != shape.fill }
  not shape.locked
    and mapping.recognize(shape.fill) is some(found)
    and found.new_fill() != shape.fill
}

spec fn is_replacement_of(replacement: Replacement, shape: Shape, mapping: Mapping) -> Bool {
  if shape.touchup is some(to) {
    return replacement
      == Replacement { shape: shape.name, from: shape.fill, to, likeness: :touchup }
  }

  mapping.recognize(shape.fill) is some(found)
    and replacement.shape == shape.name
    and (replacement.from, replacement.to) == (shape.fill, found.new_fill())
    and replacement.old_color == found.from
    and replacement.likeness == found.likeness
    and replacement.strength == found.strength
}
