// How a fill is recognized as a tint of one color. Trying each strength would be too slow for a
// large library, so this works out the range of strengths that each error permits.
import ./color { Color, Strength, Tolerance, ink, white }

// The strengths from `low` to `high`.
data Span { low: Strength, high: Strength } where low <= high

spec fn spans(span: Span?, strength: Int) -> Bool {
  span is some(kept) and kept.low <= strength <= kept.high
}

// Below 5%, a tint has too little color left to tell it from an off-white.
const tint_strengths = Span { low: 5, high: 99 }

// `error` is how far the fill is from the exact tint at that strength.
pub data Fit { strength: Strength, error: Int }

// The rule in NOTES.md, for one strength.
pub spec fn is_tint(fill: Color, base: Color, strength: Strength, tolerance: Tolerance) -> Bool {
  is_shade = fill.red <= base.red and fill.green <= base.green and fill.blue <= base.blue
  5 <= strength <= 99
    and 100 * fill.distance(base.tint(strength)) <= 100 + tolerance * strength
    and fill != white
    and not is_shade
}

// Returns the strength at which `fill` is a tint of `base` with the smallest error.
pub fn best_fit(fill: Color, base: Color, tolerance: Tolerance) -> Fit? {
  claim never panics
  claim if result is some(fit) {
    is_tint(fill, base, fit.strength, tolerance)
      and fit.error == fill.distance(base.tint(fit.strength))
  }

  claim every strength: Strength {
    if is_tint(fill, base, strength, tolerance) {
      result is some(fit) and fit.error <= fill.distance(base.tint(strength))
    }
  }

  // Most colors stop here.
  possible = try tint_strengths.near(fill, base, slack: 1, fading: tolerance)
  if fill == white or not is_lighter(fill, base) { return none }

  for error in least_error(fill, base)..allowance(tolerance, possible.high) + 1 {
    invariant every strength: Strength {
      if is_tint(fill, base, strength, tolerance) { fill.distance(base.tint(strength)) >= error }
    }

    close = possible.near(fill, base, slack: error, fading: 0) else continue
    allowed = close.at_least(tolerance, 100 * (error - 1)) else continue

    // A pale color looks the same at several strengths, so a tie goes to the likeliest of them.
    likeliest = fill.strength_as_tint_of(base) else 100
    return Fit { strength: likeliest.clamp(allowed.low, allowed.high), error }
  }

  none
}

fn is_lighter(fill: Color, base: Color) -> Bool {
  fill.red > base.red or fill.green > base.green or fill.blue > base.blue
}

// The tolerance fades with the color, or every pale gray would pass for a tint of everything. The 1
// allows for rounding.
fn allowance(tolerance: Tolerance, strength: Strength) -> Int { 1 + tolerance * strength / 100 }

// No tint of `base` is closer to `fill` than this, since a tint keeps its channels in proportion.
fn least_error(fill: Color, base: Color) -> Int {
  claim result >= 0
  claim every strength: Strength { result <= fill.distance(base.tint(strength)) }

  max(
    disproportion(fill.red, fill.green, base.red, base.green),
    max(
      disproportion(fill.green, fill.blue, base.green, base.blue),
      disproportion(fill.blue, fill.red, base.blue, base.red),
    ),
  )
}

fn disproportion(fill_a: u8, fill_b: u8, base_a: u8, base_b: u8) -> Int {
  claim result >= 0
  claim every strength: Strength {
    result <= max(channel_error(fill_a, base_a, strength), channel_error(fill_b, base_b, strength))
  } by {
    errors_cover_disproportion(
      ink(fill_a),
      ink(fill_b),
      ink(base_a),
      ink(base_b),
      strength,
      max(channel_error(fill_a, base_a, strength), channel_error(fill_b, base_b, strength)),
    )
  }

  total = ink(base_a) + ink(base_b)
  if total == 0 { return 0 }
  (ink(fill_a) * ink(base_b) - ink(fill_b) * ink(base_a)).abs() / total
}

spec fn channel_error(fill: u8, base: u8, strength: Strength) -> Int {
  (ink(fill) - (ink(base) * strength + 50) / 100).abs()
}

proof fn errors_cover_disproportion(
  fill_a: Int,
  fill_b: Int,
  base_a: Int,
  base_b: Int,
  strength: Int,
  error: Int,
) {
  spec off_a = 100 * fill_a - base_a * strength
  spec off_b = 100 * fill_b - base_b * strength

  require base_a >= 0 and base_b >= 0
  require off_a.abs() <= 100 * error + 50 and off_b.abs() <= 100 * error + 50

  claim 100 * (fill_a * base_b - fill_b * base_a).abs() <= (100 * error + 50) * (base_a + base_b)

  // The strength cancels out, when each channel's error is multiplied by the other's ink.
  prove 100 * (fill_a * base_b - fill_b * base_a) == off_a * base_b - off_b * base_a

  // Each of those terms is limited by the error, plus the half that a tint is rounded by.
  prove (off_a * base_b).abs() <= (100 * error + 50) * base_b
    and (off_b * base_a).abs() <= (100 * error + 50) * base_a
}

// Keeps the strengths at which each channel of the tint may be within `slack` of the fill, plus
// `fading` scaled by the strength. With no `fading`, it keeps exactly those that are.
fn Span.near(self, fill: Color, base: Color, slack: Size, fading: Tolerance) -> Span? {
  claim every strength: Strength {
    off = 100 * fill.distance(base.tint(strength))
    if spans(self, strength) and off <= 100 * slack + fading * strength { spans(result, strength) }
  }

  claim every strength: Strength {
    if spans(result, strength) {
      spans(self, strength) and (fading > 0 or fill.distance(base.tint(strength)) <= slack)
    }
  }

  red = try @near_channel(fill.red, base.red, slack, fading)
  green = try red.near_channel(fill.green, base.green, slack, fading)
  green.near_channel(fill.blue, base.blue, slack, fading)
}

// This is in hundredths, where the 50 and the 49 undo the tint's rounding.
fn Span.near_channel(self, fill: u8, base: u8, slack: Size, fading: Tolerance) -> Span? {
  dark_enough = try @at_least(ink(base) + fading, 100 * (ink(fill) - slack) - 50)
  dark_enough.at_most(ink(base) - fading, 100 * (ink(fill) + slack) + 49)
}

// Keeps the strengths for which `rate * strength >= least`.
fn Span.at_least(self, rate: Int, least: Int) -> Span? {
  require rate >= 0
  claim every strength: Strength {
    spans(result, strength) == (spans(self, strength) and rate * strength >= least)
  }

  if rate * @high < least { return none }
  if rate * @low >= least { self } else { Span { low: least.ceil_div(rate), high: @high } }
}

// Keeps the strengths for which `rate * strength <= most`.
fn Span.at_most(self, rate: Int, most: Size) -> Span? {
  claim every strength: Strength {
    spans(result, strength) == (spans(self, strength) and rate * strength <= most)
  }

  if rate * @low > most { return none }
  if rate * @high <= most { self } else { Span { low: @low, high: most / rate } }
}
