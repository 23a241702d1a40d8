import ./samples { black, gold, hex, navy }

// The rule in NOTES.md, tried at every strength.
fn smallest_error(fill: Color, base: Color, tolerance: Int) -> Int? {
  is_shade = fill.red <= base.red and fill.green <= base.green and fill.blue <= base.blue
  if fill == white or is_shade { return none }
  var errors = List<Int>()
  for strength in 5..=99 {
    error = fill.distance(base.tint(strength))
    if 100 * error <= 100 + tolerance * strength { errors.push(error) }
  }

  errors.min()
}

fn Color.moved(self, red: Int, green: Int, blue: Int) -> Color? {
  Color {
    red: try u8.of(Int(@red) + red),
    green: try u8.of(Int(@green) + green),
    blue: try u8.of(Int(@blue) + blue),
  }
}

// Moves a tint to the edge of its allowance, and then one past it, in each direction.
fn check_edges(base: Color, strength: Strength, tolerance: color.Tolerance) {
  edge = 1 + tolerance * strength / 100
  for step in [edge, edge + 1] {
    for way in 0..27 {
      (red, green, blue) = (way / 9 - 1, way / 3 % 3 - 1, way % 3 - 1)
      fill = base.tint(strength).moved(step * red, step * green, step * blue) else continue
      expect best_fit(fill, base, tolerance)?.error == smallest_error(fill, base, tolerance)
    }
  }
}

test "a tint is found up to the edge of its allowance, and no further" {
  base = each(hex("#742549"), gold, black, hex("#ff0000"), hex("#f5f0e1"), hex("#fffffe"))
  check_edges(base, each(4, 5, 16, 17, 33, 34, 50, 99, 100), each(0, 1, 6, 32))
}

test "so is a tint of any color" (base: Color, strength: Strength, tolerance: color.Tolerance) {
  check_edges(base, strength, tolerance)
}

test "of the strengths that look the same, the likeliest is taken" {
  silver = hex("#f5f5f5")
  expect silver.tint(45) == silver.tint(54)
  expect best_fit(silver.tint(50), silver, 0) == Fit { strength: 50, error: 0 }
}

test "white isn't a tint, even of an off-white" {
  expect best_fit(white, each(hex("#f5f5f5"), hex("#fffdd0"), navy), each(0, 6, 32)) is none
}

test "a shade isn't a tint, however slight" {
  expect best_fit(hex("#f4f4f4"), hex("#f5f5f5"), 0) is none
  expect best_fit(hex("#fefefe"), white, 0) is none
}
