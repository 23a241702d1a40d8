// Touch-ups, which are new fills that a designer chooses for single shapes.
part of artwork

pub data Touchup is Json { shape: Name, fill: Color }

pub table TouchupFault | message: Literal {
  unknown_shape        | "names a shape that isn't in this variant"
  locked_shape         | "names a locked shape"
  repeated_shape       | "names the same shape as an earlier touch-up"
}

pub data BadTouchup { at: Size, fault: TouchupFault }

// They're in the order of the shapes.
pub fn Artwork.touchups(self) -> List<Touchup> {
  @shapes.filter_map(shape => Touchup { shape: shape.name, fill: try shape.touchup })
}

// Returns the artwork with these touch-ups in place of any that it had.
pub fn Artwork.with_touchups(self, touchups: [Touchup]) -> Artwork {
  claim succeeds == every at in 0..touchups.size { @is_allowed(touchups, at) }
  claim if succeeds { result.is_drawn_like(self) }
  claim if succeeds {
    every shape in result.shapes {
      every fill: Color {
        (shape.touchup == fill) == touchups.has(Touchup { shape: shape.name, fill })
      }
    }
  }

  for at, touchup in touchups {
    if not @shapes.any(shape => shape.name == touchup.shape) {
      fail BadTouchup { at, fault: :unknown_shape }
    }

    if @shapes.any(shape => shape.locked and shape.name == touchup.shape) {
      fail BadTouchup { at, fault: :locked_shape }
    }

    if touchups[..at].any(earlier => earlier.shape == touchup.shape) {
      fail BadTouchup { at, fault: :repeated_shape }
    }
  }

  shapes = @shapes.map(shape => {
    Shape { ..shape, touchup: touchups.first_where(it => it.shape == shape.name)?.fill }
  })

  Artwork { shapes }
}

spec fn Artwork.is_allowed(self, touchups: [Touchup], at: Int) -> Bool {
  touchups.get(at) is some(touchup)
    and (any shape in @shapes { shape.name == touchup.shape })
    and (every shape in @shapes { shape.name != touchup.shape or not shape.locked })
    and every earlier in 0..at { touchups[earlier].shape != touchup.shape }
}

// The two differ at most in their touch-ups.
pub spec fn Artwork.is_drawn_like(self, other: Artwork) -> Bool {
  @shapes.size == other.shapes.size and every at in 0..@shapes.size {
    (a, b) = (@shapes[at], other.shapes[at])
    (a.name, a.fill, a.locked, a.lettering) == (b.name, b.fill, b.locked, b.lettering)
      and a.touches == b.touches
  }
}
