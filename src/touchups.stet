// Touch-ups, which are new fills that a designer chooses for single shapes.
part of artwork

pub data Touchup is Json { shape: Name, fill: Color }

pub table TouchupFault | message: Literal {
  unknown_shape        | "names a shape that isn't in this variant"
  locked_shape         | "names a locked shape"
  repeated_shape       | "names the same shape as an earlier touch-up"
}

pub data BadTouchup { at: Size, fault: TouchupFault }

// They're in the order of the shapes.
pub fn Artwork.touchups(self) -> List<Touchup> {
  claim every touchup: Touchup {
    result.has(touchup) == any shape in @shapes {
      shape.name == touchup.shape and shape.touchup == touchup.fill
    }
  }

  @shapes.filter_map(shape => Touchup { shape: shape.name, fill: try shape.touchup })
}

pub fn Artwork.touchup_count(self) -> Int { @shapes.count(shape => shape.touchup is not none) }

// Returns the artwork with these touch-ups in place of any that it had.
pub fn Artwork.with_touchups(self, touchups: [Touchup]) -> Artwork {
  claim succeeds == every at in 0..touchups.size { @is_allowed(touchups, at) }
  claim if succeeds { result.is_drawn_like(self) }
  claim if succeeds {
    every shape in result.shapes {
      every fill: Color {
        (shape.touchup == fill) == touchups.has(Touchup { shape: shape.name, fill })
      }
    }
  }

  for at, touchup in touchups {
    if not @shapes.any(shape => shape.name == touchup.shape) {
      fail BadTouchup { at, fault: :unknown_shape }
    }

    if @shapes.any(shape => shape.locked and shape.name == touchup.shape) {
      fail BadTouchup { at, fault: :locked_shape }
    }

    if touchups[..at].any(earlier => earlier.shape == touchup.shape) {
      fail BadTouchup { at, fault: :repeated_shape }
    }
  }

  shapes = @shapes.map(shape => {
    Shape { ..shape, touchup: touchups.first_where(it => it.shape == shape.name)?.fill }
  })

  Artwork { shapes }
}

spec fn Artwork.is_allowed(self, touchups: [Touchup], at: Int) -> Bool {
  touchups.get(at) is some(touchup)
    and (any shape in @shapes { shape.name == touchup.shape })
    and (every shape in @shapes { shape.name != touchup.shape or not shape.locked })
    and every earlier in 0..at { touchups[earlier].shape != touchup.shape }
}

// Returns a new upload with those of the earlier one's touch-ups that still fit.
pub fn Artwork.with_touchups_of(self, earlier: Artwork) -> Artwork {
  claim result.is_drawn_like(self)

  // A touch-up never lands on another shape.
  claim every shape in result.shapes {
    shape.touchup is none
      or any was in earlier.shapes { is_still(was, shape) and shape.touchup == was.touchup }
  }

  // None that fits is lost.
  claim if earlier.has_distinct_names() {
    every shape in result.shapes {
      every was in earlier.shapes {
        if is_still(was, shape) { shape.touchup == was.touchup }
      }
    }
  }

  var chosen = Map<Str, (Color, Color)>()
  for was in earlier.shapes {
    if was.touchup is some(fill) { chosen[was.name] = (was.fill, fill) }
  }

  shapes = @shapes.map(shape => match chosen.get(shape.name) {
    some((uploaded, fill)) if uploaded == shape.fill and not shape.locked => {
      Shape { ..shape, touchup: fill }
    }
    else => Shape { ..shape, touchup: none }
  })

  Artwork { shapes }
}

spec fn is_still(was: Shape, shape: Shape) -> Bool {
  shape.name == was.name and shape.fill == was.fill and not shape.locked
}

// A target's artwork after a copy. Each of the source's touched-up shapes is on one of the lists,
// in the source's order.
pub data TouchupCopy { artwork: Artwork, copied: List<Name>, skipped: List<Name> }

// Gives the target each touch-up that would survive its being uploaded in this artwork's place. So
// a locked shape gets none. The target's other touch-ups stay.
pub fn Artwork.copy_touchups_to(self, target: Artwork) -> TouchupCopy {
  claim result.artwork.is_drawn_like(target)

  // A shape that fits one of the touch-ups gets it, and any other keeps what it had.
  claim if @has_distinct_names() {
    every at, shape in target.shapes {
      every was in @shapes {
        if is_offered(was, shape) { result.artwork.shapes[at].touchup == was.touchup }
      }
    }
  }

  claim every at, shape in target.shapes {
    result.artwork.shapes[at] == shape or any was in @shapes { is_offered(was, shape) }
  }

  // Each touched-up shape is on one list, and is skipped just if no shape fits it.
  claim every name in result.copied + result.skipped {
    any was in @shapes { was.name == name }
  }

  claim if @has_distinct_names() {
    every was in @shapes {
      result.copied.has(was.name) == (was.touchup is not none and target.has_place_for(was))
        and result.skipped.has(was.name)
          == (was.touchup is not none and not target.has_place_for(was))
    }
  }

  fitted = target.with_touchups_of(self)
  shapes = List.filled_by(target.shapes.size, at => {
    shape = target.shapes[at]
    Shape { ..shape, touchup: fitted.shapes[at].touchup else shape.touchup }
  })

  (offered, taken) = (@touched_up_names(), Set.of(fitted.touched_up_names()))
  prove if @has_distinct_names() {
    every was in @shapes {
      taken.has(was.name) == (was.touchup is not none and target.has_place_for(was))
    }
  }

  TouchupCopy {
    artwork: Artwork { shapes },
    copied: offered.filter(name => taken.has(name)),
    skipped: offered.filter(name => not taken.has(name)),
  }
}

fn Artwork.touched_up_names(self) -> List<Name> {
  claim every name in result {
    any shape in @shapes { shape.name == name and shape.touchup is not none }
  }

  claim every shape in @shapes { shape.touchup is none or result.has(shape.name) }

  @shapes.filter(shape => shape.touchup is not none).map(shape => shape.name)
}

spec fn is_offered(was: Shape, shape: Shape) -> Bool {
  was.touchup is not none and is_still(was, shape)
}

spec fn Artwork.has_place_for(self, was: Shape) -> Bool {
  any shape in @shapes { is_still(was, shape) }
}

// A designer goes by the answer, so it can't overstate a copy or hide a change. Nor can a copy
// change a partner's mark.
pub proof fn a_copy_does_what_it_says(source: Artwork, target: Artwork) {
  require source.has_distinct_names() and source.copy_touchups_to(target) returns _

  spec made = source.copy_touchups_to(target)
  claim every name in made.copied {
    any was in source.shapes {
      was.name == name
        and was.touchup is not none
        and any shape in made.artwork.shapes { shape.name == name and shape.touchup == was.touchup }
    }
  }

  claim every at, shape in target.shapes {
    if shape.locked or not made.copied.has(shape.name) { made.artwork.shapes[at] == shape }
  }
}

pub proof fn a_second_copy_is_the_same(source: Artwork, target: Artwork) {
  require source.has_distinct_names()
  claim if source.copy_touchups_to(target) returns first {
    if source.copy_touchups_to(first.artwork) returns second { second == first }
  }
}

// The two differ at most in their touch-ups.
pub spec fn Artwork.is_drawn_like(self, other: Artwork) -> Bool {
  @shapes.size == other.shapes.size and every at in 0..@shapes.size {
    (a, b) = (@shapes[at], other.shapes[at])
    (a.name, a.fill, a.locked, a.lettering) == (b.name, b.fill, b.locked, b.lettering)
      and a.touches == b.touches
  }
}

pub proof fn touchups_change_no_contacts(a: Artwork, b: Artwork) {
  require a.is_drawn_like(b)
  claim a.contacts() == b.contacts()

  same_contacts_before(a, b, a.shapes.size)
}

proof fn same_contacts_before(a: Artwork, b: Artwork, end: Size) {
  require a.is_drawn_like(b) and end <= a.shapes.size
  claim a.contacts_before(end) == b.contacts_before(end)

  if end > 0 {
    same_contacts_before(a, b, end - 1)
    filter_same(
      a.shapes[end - 1].touches,
      other => a.is_first_to_list(end - 1, other),
      other => b.is_first_to_list(end - 1, other),
    )
  }
}
