// What the claims in holds.stet mean. None of this is built, and it shares only `contrast` with the
// code that it judges.
part of holds

// The spec's two rules, for every pair of shapes that touch.
pub spec fn is_sound(artwork: Artwork, fills: [Color], limit: Contrast) -> Bool {
  fills.size == artwork.shapes.size and every at in 0..fills.size {
    every other in artwork.shapes[at].touches { is_sound_pair(artwork, fills, at, other, limit) }
  }
}

spec fn is_sound_pair(
  artwork: Artwork,
  fills: [Color],
  at: Int,
  other: Int,
  limit: Contrast,
) -> Bool {
  a = artwork.shapes.get(at) else return false
  b = artwork.shapes.get(other) else return false
  new_a = fills.get(at) else return false
  new_b = fills.get(other) else return false
  if new_a == new_b and a.fill != b.fill { return false }
  if new_a == new_b and a.lettering and b.lettering { return true }
  if is_excused(artwork, at, other) { return true }
  not (a.lettering or b.lettering) or contrast(new_a, new_b) >= limit
}

// The two cases in which faint lettering gets a warning, and not a hold.
pub spec fn is_excused(artwork: Artwork, at: Int, other: Int) -> Bool {
  a = artwork.shapes.get(at) else return false
  b = artwork.shapes.get(other) else return false
  (a.locked and b.locked) or any ground in 0..artwork.shapes.size {
    stands_on(artwork, at, ground) and stands_on(artwork, other, ground)
  }
}

spec fn stands_on(artwork: Artwork, at: Int, ground: Int) -> Bool {
  letters = artwork.shapes.get(at) else return false
  shape = artwork.shapes.get(ground) else return false
  letters.lettering
    and not shape.lettering
    and (letters.touches.has(ground) or shape.touches.has(at))
}

spec fn are_grounds(grounds: [List<Size>], artwork: Artwork) -> Bool {
  grounds.size == artwork.shapes.size and every at in 0..grounds.size {
    every ground: Size { grounds[at].has(ground) == stands_on(artwork, at, ground) }
  }
}

// Two shapes, with their new fills.
spec data Pair { a: Shape, b: Shape, new_a: Color, new_b: Color, is_excused: Bool }

spec fn pair(artwork: Artwork, fills: [Color], at: Int, other: Int) -> Pair {
  require fills.size == artwork.shapes.size and 0 <= at < fills.size and 0 <= other < fills.size

  Pair {
    a: artwork.shapes[at],
    b: artwork.shapes[other],
    new_a: fills[at],
    new_b: fills[other],
    is_excused: is_excused(artwork, at, other),
  }
}

spec fn pairs(artwork: Artwork, fills: [Color]) -> [Pair] {
  require fills.size == artwork.shapes.size

  artwork.contacts().map(((at, other)) => pair(artwork, fills, at, other))
}

spec fn Pair.flipped(self) -> Pair { Pair { ..self, a: @b, b: @a, new_a: @new_b, new_b: @new_a } }

spec fn Pair.merges(self) -> Bool { @a.fill != @b.fill and @new_a == @new_b }

spec fn Pair.is_joined(self) -> Bool {
  @a.lettering and @b.lettering and @a.fill == @b.fill and @new_a == @new_b
}

spec fn Pair.is_too_faint(self, limit: Contrast) -> Bool {
  (@a.lettering or @b.lettering) and not @is_joined() and contrast(@new_a, @new_b) < limit
}

spec fn Pair.is_held_as_faint(self, limit: Contrast) -> Bool {
  @is_too_faint(limit) and not @is_excused
}

// `a` is lettering, and this gives its contrast against `b`.
spec fn Pair.has_contrast(self, low: LowContrast, limit: Contrast) -> Bool {
  @a.lettering
    and low.shape == @a.name
    and low.touches == @b.name
    and low.contrast == contrast(@new_a, @new_b)
    and low.was == contrast(@a.fill, @b.fill)
    and low.limit == limit
}

// The hold is about `a` against `b`, and all that it says of them is true.
spec fn Pair.has_hold(self, hold: Hold, limit: Contrast) -> Bool {
  match hold {
    :merged(merge) =>
      @merges() and merge.shape == @a.name and merge.touches == @b.name and merge.fill == @new_a
    :low_contrast(low) => @is_held_as_faint(limit) and @has_contrast(low, limit)
  }
}

spec fn is_about(hold: Hold, shapes: Pair, limit: Contrast) -> Bool {
  opaque
  shapes.has_hold(hold, limit) or shapes.flipped().has_hold(hold, limit)
}

spec fn lists_faults(holds: [Hold], shapes: Pair, limit: Contrast) -> Bool {
  (not shapes.merges()
      or any hold in holds { hold is :merged(_) and is_about(hold, shapes, limit) })
    and (not shapes.is_held_as_faint(limit)
      or any hold in holds { hold is :low_contrast(_) and is_about(hold, shapes, limit) })
}

proof fn faults_are_listed_both_ways(
  holds: [Hold],
  artwork: Artwork,
  fills: [Color],
  at: Size,
  other: Size,
  limit: Contrast,
) {
  require fills.size == artwork.shapes.size and at < fills.size and other < fills.size
  require lists_faults(holds, pair(artwork, fills, at, other), limit)
  claim lists_faults(holds, pair(artwork, fills, other, at), limit)
}

spec fn is_real(hold: Hold, artwork: Artwork, fills: [Color], limit: Contrast) -> Bool {
  require fills.size == artwork.shapes.size

  any at, shape in artwork.shapes {
    any other in shape.touches { is_about(hold, pair(artwork, fills, at, other), limit) }
  }
}

spec fn Pair.fault_count(self, limit: Contrast) -> Int {
  (if @merges() { 1 } else { 0 }) + (if @is_held_as_faint(limit) { 1 } else { 0 })
}

spec fn Pair.faults_without(self, name: Str, limit: Contrast) -> Int {
  if @a.name == name or @b.name == name { 0 } else { @fault_count(limit) }
}

// The two shapes are let out though they're too faint, and `low` says so.
pub spec fn is_faint_lettering(
  low: LowContrast,
  artwork: Artwork,
  fills: [Color],
  at: Int,
  other: Int,
  limit: Contrast,
) -> Bool {
  require fills.size == artwork.shapes.size and 0 <= at < fills.size and 0 <= other < fills.size

  shapes = pair(artwork, fills, at, other)
  letters_first = if shapes.a.lettering { shapes } else { shapes.flipped() }
  shapes.is_too_faint(limit) and shapes.is_excused and letters_first.has_contrast(low, limit)
}

// This shape is lettering, and touches something that isn't joined to it.
pub spec fn has_backdrop(artwork: Artwork, fills: [Color], at: Int) -> Bool {
  require fills.size == artwork.shapes.size and 0 <= at < fills.size

  artwork.shapes[at].lettering and any other in 0..fills.size {
    (artwork.shapes[at].touches.has(other) or artwork.shapes[other].touches.has(at))
      and not pair(artwork, fills, at, other).is_joined()
  }
}

// Whichever of two touching shapes is lettering has been marked, unless they're joined.
spec fn marks(is_checked: [Bool], artwork: Artwork, fills: [Color], at: Int, other: Int) -> Bool {
  require fills.size == artwork.shapes.size and 0 <= at < fills.size and 0 <= other < fills.size

  shapes = pair(artwork, fills, at, other)
  shapes.is_joined()
    or ((not shapes.a.lettering or is_checked.get(at) == true)
      and (not shapes.b.lettering or is_checked.get(other) == true))
}
