// A slow, plain model of what a mapping does to a variant, from the words of SPEC.md, NOTES.md and
// README.md. It borrows the server's records for an upload, but calls none of its code.
import ./color { Color, Tolerance, white }
import ./palette { Mapping, Replacement }
import ./samples

fn channels(color: Color) -> [Int; 3] { [Int(color.red), Int(color.green), Int(color.blue)] }

fn color_of(channel: fn(Int) -> Int) -> Color {
  Color { red: u8(channel(0)), green: u8(channel(1)), blue: u8(channel(2)) }
}

fn gap(a: Color, b: Color) -> Int {
  [0, 1, 2].map(i => (channels(a)[i] - channels(b)[i]).abs()).max() else 0
}

// One channel of a color that's mixed with white, in hundredths.
fn mix(color: Color, i: Int, strength: Int) -> Int {
  channels(color)[i] * strength + 255 * (100 - strength)
}

fn mixed(color: Color, strength: Int) -> Color {
  color_of(i => (mix(color, i, strength) + 49) / 100)
}

// One way to take a fill for an old color.
pub data Reading { old_color: Color, to: Color, likeness: Text, strength: Int, error: Int }

fn as_near(fill: Color, entry: Replacement, tolerance: Int) -> Reading? {
  error = gap(fill, entry.from)
  if error > tolerance { return none }
  likeness = if error == 0 { "exact" } else { "near" }
  Reading { old_color: entry.from, to: entry.to, likeness, strength: 100, error }
}

fn as_tint(fill: Color, entry: Replacement, tolerance: Int) -> Reading? {
  is_shade = [0, 1, 2].all(i => channels(fill)[i] <= channels(entry.from)[i])
  if is_shade or fill == white { return none }
  var fits = List<Reading>()
  for strength in reverse 5..100 {
    error = gap(fill, mixed(entry.from, strength))
    if 100 * error > 100 + tolerance * strength { continue }
    to = mixed(entry.to, strength)
    fits.push(Reading { old_color: entry.from, to, likeness: "tint", strength, error })
  }

  fits.min_by(fit => {
    squares =
      [0, 1, 2].sum(i => (100 * channels(fill)[i] - mix(entry.from, i, fit.strength)).pow(2))
    (fit.error, squares)
  })
}

// The readings of the first likeness that has any, in the mapping's order.
fn readings(fill: Color, mapping: Mapping) -> List<Reading> {
  for tolerance in [0, mapping.tolerance] {
    near = mapping.colors.filter_map(entry => as_near(fill, entry, tolerance))
    if not near.is_empty() { return near }
  }

  mapping.colors.filter_map(entry => as_tint(fill, entry, mapping.tolerance))
}

pub fn best_reading(fill: Color, mapping: Mapping) -> Reading? {
  readings(fill, mapping).min_by(reading => (reading.error, -reading.strength))
}

pub fn also_fits(fill: Color, mapping: Mapping) -> Color? {
  best = try best_reading(fill, mapping)
  readings(fill, mapping).first_where(other => other.to != best.to)?.old_color
}

// The old colors that tests draw from. There are few, so that they often meet. Scarlet is near red,
// rose is a tint of it, and cream looks the same at several strengths.
pub table Ink | code: Str {
  red         | "#ff0000"
  green       | "#00ff00"
  blue        | "#0000ff"
  scarlet     | "#fb0202"
  rose        | "#ff7f7f"
  plum        | "#742549"
  cream       | "#f5f0e1"
}

pub fn Ink.color(self) -> Color { samples.hex(@code) }

pub type Percent = Int where 0 <= it <= 100
pub type Drift = Int where -7 <= it <= 7
pub type SmallDrift = Int where -2 <= it <= 2

// A fill, which may or may not be close enough to its ink to be recognized.
pub type Paint = solid(Ink) | drifted(Ink, [Drift; 3]) | lightened(Ink, Percent, [SmallDrift; 3])

pub fn Paint.color(self) -> Color {
  match self {
    :solid(ink) => ink.color()
    :drifted(ink, drift) => color_of(i => (channels(ink.color())[i] + drift[i]).clamp(0, 255))
    :lightened(ink, strength, drift) => {
      color_of(i => (channels(mixed(ink.color(), strength))[i] + drift[i]).clamp(0, 255))
    }
  }
}

// What a mapping says of an ink.
pub type Target = red | green | blue | itself | unlisted

pub table Leeway | tolerance: Tolerance {
  usual          | 6
  nothing        | 0
  slight         | 2
  widest         | 32
}

// It has a target for each ink. Black is always listed, since a mapping can't be empty.
pub data Plan { targets: [Target; 7], leeway: Leeway }

pub fn Plan.mapping(self) -> Mapping {
  var pairs = List<(Color, Color)>()
  for ink in Ink.all {
    to = match @targets[Int(ink)] {
      :red => Ink.red
      :green => Ink.green
      :blue => Ink.blue
      :itself => ink
      :unlisted => continue
    }

    pairs.push((ink.color(), to.color()))
  }

  samples.mapping_of(pairs + [(samples.black, samples.black)], @leeway.tolerance)
}
