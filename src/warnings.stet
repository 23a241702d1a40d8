// What someone should know about a recolored variant, though it's no reason to hold it.
part warning_rules

import json { Json }
import ./artwork { Artwork, Shape }
import ./color { Color, Contrast, contrast }
import ./holds { LowContrast }
import ./mappings { Mapping }
import ./recolor { is_mapped_once, mapped_fill }

pub type Warning =
  | locked(ShapeFill)     // A partner's mark keeps a color that the mapping would have replaced.
  | unmatched(ShapeFill)  // The fill isn't like any old color, so it stays.
  | ambiguous(Guess)
  | already_new(ShapeFill)  // The fill is a new color, and is replaced as a near match or a tint.
  | touched_up(Choice)
  | off_palette(ShapeFill)  // The touch-up isn't one of the palette's colors.
  | unchecked_lettering(Unchecked)
  | nearly_merged(NearMerge)
  | faint_lettering(LowContrast)

pub Warning is Json { tag = :member("kind") }

// `fill` is the uploaded one, except that for `off_palette` it's the touch-up.
pub data ShapeFill { shape: Text, fill: Color }

pub data Guess { shape: Text, fill: Color, taken_for: Color, also_fits: Color }

// A touch-up, and the fill that its shape would get without it.
pub data Choice { shape: Text, fill: Color, instead_of: Color }

// Lettering that has nothing behind it, so that its contrast depends on where it's placed.
pub data Unchecked { shape: Text }

// Two touching shapes that could be told apart, and the new fills that make them look like one.
pub data NearMerge { shape: Text, touches: Text, fill: Color, other_fill: Color }

// Fills that are no further apart than this look the same, whatever the mapping's tolerance is.
const alike_within = 6

pub fn find_warnings(
  artwork: Artwork,
  mapping: Mapping,
  fills: [Color],
  limit: Contrast,
) -> List<Warning> {
  require fills.size == artwork.shapes.size

  // It has each warning that applies, and no others.
  claim every warning: Warning {
    result.has(warning) == applies(warning, artwork, mapping, fills, limit)
  }

  // No touch-up is silent. This claim and the next add that a warning does apply to such a shape,
  // and the download's `exception` needs both to prove the same of what a client is sent.
  claim every shape in artwork.shapes { mentions_touchup(result, shape) }

  // Nor is a change to a fill that's only a new color.
  claim every at, shape in artwork.shapes {
    if is_mapped_once(shape, mapping, fills[at]) and changes_new_color(shape, mapping, fills[at]) {
      result.has(:already_new(ShapeFill { shape: shape.name, fill: shape.fill }))
    }
  }

  near_merges = find_near_merges(artwork, fills).map(near => Warning.nearly_merged(near))
  faint = holds.find_faint_lettering(artwork, fills, limit).map(low => Warning.faint_lettering(low))
  shape_warnings(artwork, mapping, fills) + near_merges + faint
}

fn shape_warnings(artwork: Artwork, mapping: Mapping, fills: [Color]) -> List<Warning> {
  require fills.size == artwork.shapes.size
  claim every warning in result {
    any at in 0..fills.size { applies_to_shape(warning, artwork, mapping, fills, at) }
  }

  claim every at in 0..fills.size {
    every warning: Warning {
      if applies_to_shape(warning, artwork, mapping, fills, at) { result.has(warning) }
    }
  }

  // `find_warnings` needs this for its own claim about touch-ups. The two above don't say that
  // there's an `instead_of` with which a `touched_up` warning applies, and only this code finds
  // one.
  claim every shape in artwork.shapes { mentions_touchup(result, shape) }

  is_checked = holds.checked_lettering(artwork, fills)
  var warnings = List<Warning>()
  for at, shape in artwork.shapes {
    own = warnings_about(shape, mapping, is_checked[at])

    // This spares the proof of the claims above a long search.
    prove every warning: Warning {
      own.has(warning) == applies_to_shape(warning, artwork, mapping, fills, at)
    }

    warnings.append(own)
  }

  warnings
}

// Returns all of one shape's own warnings, in order. `is_checked` says whether it's lettering that
// has something to be read against.
fn warnings_about(shape: Shape, mapping: Mapping, is_checked: Bool) -> List<Warning> {
  var warnings = match shape.touchup {
    some(chosen) => touchup_warnings(shape, chosen, mapping)
    none => mapping_warnings(shape, mapping)
  }

  if shape.lettering and not is_checked {
    warnings.push(:unchecked_lettering(Unchecked { shape: shape.name }))
  }

  warnings
}

fn touchup_warnings(shape: Shape, chosen: Color, mapping: Mapping) -> List<Warning> {
  choice = Choice { shape: shape.name, fill: chosen, instead_of: mapped_fill(shape, mapping) }
  if mapping.is_in_palette(chosen) { return [:touched_up(choice)] }
  [:touched_up(choice), :off_palette(ShapeFill { shape: shape.name, fill: chosen })]
}

fn mapping_warnings(shape: Shape, mapping: Mapping) -> List<Warning> {
  Shape { name, fill, locked, .. } = shape
  found = mapping.recognize(fill) else {
    return if locked { [] } else { [:unmatched(ShapeFill { shape: name, fill })] }
  }

  would_change = found.new_fill() != fill
  if locked {
    return if would_change { [:locked(ShapeFill { shape: name, fill })] } else { [] }
  }

  var warnings = List<Warning>()
  if mapping.rival(fill, found) is some(also_fits) {
    warnings.push(:ambiguous(Guess { shape: name, fill, taken_for: found.from, also_fits }))
  }

  if would_change and found.likeness is not :exact and mapping.is_new_color(fill) {
    warnings.push(:already_new(ShapeFill { shape: name, fill }))
  }

  warnings
}

fn find_near_merges(artwork: Artwork, fills: [Color]) -> List<NearMerge> {
  require fills.size == artwork.shapes.size
  claim every near in result {
    any (at, other) in artwork.contacts() { is_near_merge(near, artwork, fills, at, other) }
  }

  claim every (at, other) in artwork.contacts() {
    every near: NearMerge {
      if is_near_merge(near, artwork, fills, at, other) { result.has(near) }
    }
  }

  // There's just one for each such pair.
  claim result.size
    == artwork.contacts().count(((at, other)) => nearly_merge(artwork, fills, at, other))

  artwork.contacts().filter_map(((at, other)) => {
    (a, b) = (artwork.shapes[at], artwork.shapes[other])
    was_distinct = a.fill.distance(b.fill) > alike_within
    if not was_distinct or not 0 < fills[at].distance(fills[other]) <= alike_within { return none }
    NearMerge { shape: a.name, touches: b.name, fill: fills[at], other_fill: fills[other] }
  })
}
