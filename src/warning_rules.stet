// What the claims about warnings mean, and the harms that they rule out. None of this is built.
part of warnings

// What README.md says of each warning.
spec fn applies(
  warning: Warning,
  artwork: Artwork,
  mapping: Mapping,
  fills: [Color],
  limit: Contrast,
) -> Bool {
  require fills.size == artwork.shapes.size

  match warning {
    :nearly_merged(near) => any (at, other) in artwork.contacts() {
      is_near_merge(near, artwork, fills, at, other)
    }
    :faint_lettering(low) => any (at, other) in artwork.contacts() {
      holds.is_faint_lettering(low, artwork, fills, at, other, limit)
    }
    else => any at in 0..fills.size { applies_to_shape(warning, artwork, mapping, fills, at) }
  }
}

spec fn applies_to_shape(
  warning: Warning,
  artwork: Artwork,
  mapping: Mapping,
  fills: [Color],
  at: Int,
) -> Bool {
  require fills.size == artwork.shapes.size and 0 <= at < fills.size

  Shape { name, fill, locked, lettering, touchup, .. } = artwork.shapes[at]
  match warning {
    :locked(named) => named == ShapeFill { shape: name, fill }
      and locked
      and mapping.recognize(fill) is some(found)
      and found.new_fill() != fill
    :unmatched(named) => named == ShapeFill { shape: name, fill }
      and not locked
      and touchup is none
      and mapping.recognize(fill) is none
    :ambiguous(guess) => guess.shape == name
      and guess.fill == fill
      and not locked
      and touchup is none
      and mapping.recognize(fill) is some(found)
      and guess.taken_for == found.from
      and guess.also_fits == mapping.rival(fill, found)
    :already_new(named) => named == ShapeFill { shape: name, fill }
      and (any entry in mapping.colors { entry.to == fill })
      and not locked
      and touchup is none
      and mapping.recognize(fill) is some(found)
      and found.likeness is :near | :tint
      and found.new_fill() != fill
    :touched_up(choice) => choice.shape == name
      and choice.fill == touchup
      and is_mapped_once(Shape { ..artwork.shapes[at], touchup: none }, mapping, choice.instead_of)
    :off_palette(named) =>
      named.shape == name and named.fill == touchup and not mapping.is_in_palette(named.fill)
    :unchecked_lettering(unchecked) =>
      unchecked.shape == name and lettering and not holds.has_backdrop(artwork, fills, at)
    :nearly_merged(_) | :faint_lettering(_) => false
  }
}

pub spec fn mentions_touchup(warnings: [Warning], shape: Shape) -> Bool {
  shape.touchup is none or any warning in warnings {
    warning is :touched_up(choice) and choice.shape == shape.name and choice.fill == shape.touchup
  }
}

// The mapping gives this other fill to a shape in a new color that it doesn't list as an old one.
pub spec fn changes_new_color(shape: Shape, mapping: Mapping, fill: Color) -> Bool {
  shape.touchup is none
    and fill != shape.fill
    and (any entry in mapping.colors { entry.to == shape.fill })
    and every entry in mapping.colors { entry.from != shape.fill }
}

spec fn nearly_merge(artwork: Artwork, fills: [Color], at: Int, other: Int) -> Bool {
  before = artwork.shapes.get(at) else return false
  other_before = artwork.shapes.get(other) else return false
  after = fills.get(at) else return false
  other_after = fills.get(other) else return false
  before.fill.distance(other_before.fill) > 6
    and after != other_after
    and after.distance(other_after) <= 6
}

spec fn is_near_merge(
  near: NearMerge,
  artwork: Artwork,
  fills: [Color],
  at: Int,
  other: Int,
) -> Bool {
  nearly_merge(artwork, fills, at, other)
    and (near.shape, near.touches) == (artwork.shapes[at].name, artwork.shapes[other].name)
    and (near.fill, near.other_fill) == (fills[at], fills[other])
}

// The harms that a client would see in a variant that isn't held, stated apart from the rules above
// and those for holds. One is lettering that can't be read, and that nobody is told of.
pub proof fn no_faint_lettering_is_silent(
  artwork: Artwork,
  mapping: Mapping,
  fills: [Color],
  limit: Contrast,
  at: Size,
  other: Size,
) {
  spec shapes = artwork.shapes

  require fills.size == shapes.size and holds.find_holds(artwork, fills, limit).is_empty()
  require artwork.contacts() returns _ and touch(shapes, at, other)

  spec a = shapes[at]
  spec b = shapes[other]

  require a.lettering and contrast(fills[at], fills[other]) < limit
  require not (b.lettering and a.fill == b.fill and fills[at] == fills[other])

  claim (a.locked and b.locked)
    or (b.lettering and any field, shape in shapes {
      not shape.lettering and touch(shapes, at, field) and touch(shapes, other, field)
    })

  claim any warning in find_warnings(artwork, mapping, fills, limit) {
    warning is :faint_lettering(low) and are_named(a, b, low.shape, low.touches)
  }

  // The warning is one of these two, by which shape lists the other.
  low = LowContrast {
    shape: a.name,
    touches: b.name,
    contrast: contrast(fills[at], fills[other]),
    was: contrast(a.fill, b.fill),
    limit,
  }

  flipped = LowContrast { ..low, shape: b.name, touches: a.name }
  prove artwork.contacts().has((at, other)) or artwork.contacts().has((other, at))
  prove holds.is_faint_lettering(low, artwork, fills, at, other, limit)
  prove holds.is_faint_lettering(
    if b.lettering { flipped } else { low },
    artwork,
    fills,
    other,
    at,
    limit,
  )
  prove applies(:faint_lettering(low), artwork, mapping, fills, limit)
    or applies(:faint_lettering(flipped), artwork, mapping, fills, limit)
}

// Another is two shapes that now look like one.
pub proof fn no_near_merge_is_silent(
  artwork: Artwork,
  mapping: Mapping,
  fills: [Color],
  limit: Contrast,
  at: Size,
  other: Size,
) {
  spec shapes = artwork.shapes

  require fills.size == shapes.size and holds.find_holds(artwork, fills, limit).is_empty()
  require artwork.contacts() returns _ and touch(shapes, at, other)

  spec a = shapes[at]
  spec b = shapes[other]

  require a.fill.distance(b.fill) > 6 and fills[at].distance(fills[other]) <= 6

  claim any warning in find_warnings(artwork, mapping, fills, limit) {
    warning is :nearly_merged(near) and are_named(a, b, near.shape, near.touches)
  }

  // The warning is one of these two, by which shape lists the other.
  near = NearMerge { shape: a.name, touches: b.name, fill: fills[at], other_fill: fills[other] }
  flipped = NearMerge { shape: b.name, touches: a.name, fill: fills[other], other_fill: fills[at] }
  prove artwork.contacts().has((at, other)) or artwork.contacts().has((other, at))

  // Identical fills would have been held, so both are true of the pair.
  prove is_near_merge(near, artwork, fills, at, other)
  prove is_near_merge(flipped, artwork, fills, other, at)
  prove applies(:nearly_merged(near), artwork, mapping, fills, limit)
    or applies(:nearly_merged(flipped), artwork, mapping, fills, limit)
}

spec fn touch(shapes: [Shape], at: Int, other: Int) -> Bool {
  shapes.get(at) is some(a)
    and shapes.get(other) is some(b)
    and (a.touches.has(other) or b.touches.has(at))
}

spec fn are_named(a: Shape, b: Shape, first: Str, second: Str) -> Bool {
  (a.name == first and b.name == second) or (a.name == second and b.name == first)
}
