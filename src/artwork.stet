// One variant's shapes, as they're described in JSON and as they're kept.
part touchups

import json { Json }
import ./color { Color }
import ./names { Name }

// A shape as it's uploaded and downloaded. Two shapes touch if either one lists the other.
pub data Description is Json {
  name: Name,
  fill: Color,
  touches: List<Name> = [],
  locked: Bool = false,
  lettering: Bool = false,
}

const max_shapes = 500
const max_touches = 2_000

pub type Descriptions = List<Description>
  where 1 <= it.size <= max_shapes, "must have 1 to 500 shapes",
    it.sum(shape => i128(shape.touches.size)) <= max_touches,
    "can list at most 2,000 touches in all"

// A variant as it's uploaded, shown and downloaded, so a download can start the next rollover. Only
// an upload narrows the two types, since a saved variant may be older than a limit on names.
pub data VariantJson<N = Text, S = List<Description>> { name: N, shapes: S }

pub VariantJson<N: Json, S: Json> is Json

// `touches` has positions in the artwork's shapes. `fill` is always the uploaded one, and `touchup`
// is the new fill, if a designer has chosen it.
pub data Shape {
  name: Name,
  fill: Color,
  touches: List<Size>,
  locked: Bool,
  lettering: Bool,
  touchup: Color? = none,
} where touchup is none or not locked

// The shapes are in the order of their layers, as they were uploaded.
pub data Artwork { shapes: List<Shape> }
  where every shape in shapes {
    every other in shape.touches { other < shapes.size }
  }

pub table Fault  | field: Literal | message: Literal {
  repeated_name  | "name"         | "is the name of an earlier shape"
  unknown_shape  | "touches"      | "names a shape that isn't in this variant"
  touches_itself | "touches"      | "names the shape itself"
  repeated_touch | "touches"      | "names a shape twice"
}

pub data BadShape { at: Size, fault: Fault }

// A misspelled name is refused and not skipped, since it could hide a merge.
pub fn Artwork.new(descriptions: Descriptions) -> Artwork {
  claim if succeeds {
    result.shapes.size == descriptions.size
      and every at in 0..descriptions.size { is_read_from(result.shapes[at], descriptions, at) }
  }

  claim succeeds == is_well_formed(descriptions)
  claim if succeeds { result.has_distinct_names() }

  positions = positions_by_name(descriptions)
  var shapes = List<Shape>()
  for at, description in descriptions {
    Description { name, fill, locked, lettering, .. } = description
    var touches = List<Size>()
    for other_name in description.touches {
      other = positions.get(other_name) else fail BadShape { at, fault: :unknown_shape }
      if other == at { fail BadShape { at, fault: :touches_itself } }
      if touches.has(other) { fail BadShape { at, fault: :repeated_touch } }
      touches.push(other)
    }

    shapes.push(Shape { name, fill, touches, locked, lettering, touchup: none })
  }

  Artwork { shapes }
}

spec fn is_read_from(shape: Shape, descriptions: [Description], at: Int) -> Bool {
  descriptions.get(at) is some(given)
    and (shape.name, shape.fill) == (given.name, given.fill)
    and (shape.locked, shape.lettering) == (given.locked, given.lettering)
    and shape.touchup is none
    and shape.touches.size == given.touches.size
    and every i in 0..given.touches.size {
      descriptions.get(shape.touches[i])?.name == given.touches[i]
    }
}

spec fn is_well_formed(descriptions: [Description]) -> Bool {
  has_distinct_names(descriptions) and every given in descriptions {
    every i, name in given.touches {
      name != given.name
        and not given.touches[..i].has(name)
        and any other in descriptions { other.name == name }
    }
  }
}

spec fn has_distinct_names(descriptions: [Description]) -> Bool {
  every at in 0..descriptions.size {
    every earlier in 0..at { descriptions[earlier].name != descriptions[at].name }
  }
}

pub spec fn Artwork.has_distinct_names(self) -> Bool {
  every at in 0..@shapes.size {
    every earlier in 0..at { @shapes[earlier].name != @shapes[at].name }
  }
}

fn positions_by_name(descriptions: [Description]) -> Map<Text, Size> {
  claim succeeds == has_distinct_names(descriptions)
  claim if succeeds {
    every at, given in descriptions { result.get(given.name) == at }
  }

  claim if succeeds {
    every name, at in result { at < descriptions.size and descriptions[at].name == name }
  }

  var positions = Map<Text, Size>()
  for at, description in descriptions {
    invariant every name, earlier in positions {
      earlier < at and descriptions[earlier].name == name
    }

    invariant every earlier in 0..at { positions.get(descriptions[earlier].name) == earlier }

    if positions.has(description.name) { fail BadShape { at, fault: :repeated_name } }
    positions[description.name] = at
  }

  positions
}

// Returns the position of a new upload's first shape that was locked in the earlier one, and isn't
// now.
pub fn Artwork.first_lost_lock(self, earlier: Artwork) -> Size? {
  claim if result is some(at) { at < @shapes.size and earlier.is_unlocked_by(@shapes[at]) }
  claim every at in 0..(result else @shapes.size) { not earlier.is_unlocked_by(@shapes[at]) }

  var locked = Set<Str>()
  for at, was in earlier.shapes {
    invariant every i in 0..at {
      not earlier.shapes[i].locked or locked.has(earlier.shapes[i].name)
    }

    if was.locked { locked.add(was.name) }
  }

  @shapes.find_where(shape => not shape.locked and locked.has(shape.name))
}

// The shape has no lock, and this artwork has a locked one of that name.
pub spec fn Artwork.is_unlocked_by(self, shape: Shape) -> Bool {
  not shape.locked and any was in @shapes { was.locked and was.name == shape.name }
}

// The positions of each two shapes that touch.
pub fn Artwork.contacts(self) -> List<(Size, Size)> {
  claim every (at, other) in result { @is_first_to_list(at, other) }
  claim every at, shape in @shapes {
    every other in shape.touches { result.has((at, other)) or result.has((other, at)) }
  }

  // An upload can't list a shape twice, so no pair is repeated.
  spec has_no_repeats = every shape in @shapes { shape.touches.all_distinct(it => it) }
  claim if has_no_repeats { result.all_distinct(it => it) }

  // This fixes the pairs' order, which `touchups_change_no_contacts` needs. The proof of a
  // suggestion's `holds_left` can then compare the holds before and after a touch-up, pair by pair.
  claim result == @contacts_before(@shapes.size)

  var pairs = List<(Size, Size)>()
  for at, shape in @shapes {
    invariant pairs == @contacts_before(at)

    for i, other in shape.touches {
      invariant pairs == @contacts_before(at) + @first_listed(at, shape.touches[..i])

      // The pairs so far were all listed before this one, so it can't repeat any of them.
      invariant every (first, second) in pairs {
        first < at or (first == at and shape.touches[..i].has(second))
      }

      is_listed = other < at and @shapes[other].touches.has(at)
      if not is_listed { pairs.push((at, other)) }
    }
  }

  pairs
}

// The pairs that are first listed by the shapes before this position, in order.
spec fn Artwork.contacts_before(self, end: Size) -> [(Size, Size)] {
  if end == 0 or end > @shapes.size { return [] }
  @contacts_before(end - 1) + @first_listed(end - 1, @shapes[end - 1].touches)
}

spec fn Artwork.first_listed(self, at: Size, others: [Size]) -> [(Size, Size)] {
  others.filter(other => @is_first_to_list(at, other)).map(other => (at, other))
}

// The shape at `at` lists the other, which isn't an earlier shape that lists it back.
pub spec fn Artwork.is_first_to_list(self, at: Int, other: Int) -> Bool {
  0 <= at < @shapes.size
    and 0 <= other < @shapes.size
    and @shapes[at].touches.has(other)
    and not (other < at and @shapes[other].touches.has(at))
}

pub fn Artwork.as_uploaded(self) -> List<Description> {
  @describe(@shapes.map(shape => shape.fill))
}

// Describes the artwork as it was uploaded, but with these fills.
pub fn Artwork.describe(self, fills: [Color]) -> List<Description> {
  require fills.size == @shapes.size
  claim result.size == fills.size
  claim every at in 0..fills.size {
    result[at].fill == fills[at] and @is_described(at, result[at])
  }

  List.filled_by(fills.size, at => {
    Shape { name, touches, locked, lettering, .. } = @shapes[at]
    Description {
      name,
      fill: fills[at],
      touches: touches.map(other => @shapes[other].name),
      locked,
      lettering,
    }
  })
}

// The description has all but the fill of the shape at this position.
pub spec fn Artwork.is_described(self, at: Int, out: Description) -> Bool {
  @shapes.get(at) is some(shape)
    and out.name == shape.name
    and (out.locked, out.lettering) == (shape.locked, shape.lettering)
    and out.touches.size == shape.touches.size
    and every i in 0..shape.touches.size { out.touches[i] == @shapes[shape.touches[i]].name }
}

pub proof fn an_upload_reads_back(uploaded: Descriptions) {
  claim if Artwork(uploaded) returns artwork { artwork.as_uploaded() == uploaded }
}
