// A slow, plain model of what a mapping and touch-ups do to a variant, from the words of SPEC.md,
// NOTES.md and README.md. It borrows the server's records for its input, but calls none of its
// code.
import json { Json }
import ./artwork { Description, Touchup }
import ./color { Color, Contrast, Tolerance, white }
import ./mappings { Mapping, MappingEntry }
import ./names { Name }
import ./samples

fn channels(color: Color) -> [Int; 3] { [Int(color.red), Int(color.green), Int(color.blue)] }

fn color_of(channel: fn(Int) -> Int) -> Color {
  Color { red: u8(channel(0)), green: u8(channel(1)), blue: u8(channel(2)) }
}

fn gap(a: Color, b: Color) -> Int {
  [0, 1, 2].map(i => (channels(a)[i] - channels(b)[i]).abs()).max() else 0
}

// One channel of a color that's mixed with white, in hundredths.
fn mix(color: Color, i: Int, strength: Int) -> Int {
  channels(color)[i] * strength + 255 * (100 - strength)
}

fn mixed(color: Color, strength: Int) -> Color {
  color_of(i => (mix(color, i, strength) + 49) / 100)
}

// One way to take a fill for an old color.
pub data Reading { old_color: Color, to: Color, likeness: Text, strength: Int, error: Int }

fn as_near(fill: Color, entry: MappingEntry, tolerance: Int) -> Reading? {
  error = gap(fill, entry.from)
  if error > tolerance or (fill == white and entry.from != white) { return none }
  likeness = if error == 0 { "exact" } else { "near" }
  Reading { old_color: entry.from, to: entry.to, likeness, strength: 100, error }
}

fn as_tint(fill: Color, entry: MappingEntry, tolerance: Int) -> Reading? {
  is_shade = [0, 1, 2].all(i => channels(fill)[i] <= channels(entry.from)[i])
  if is_shade or fill == white { return none }
  var fits = List<Reading>()
  for strength in reverse 5..100 {
    error = gap(fill, mixed(entry.from, strength))
    if 100 * error > 100 + tolerance * strength { continue }
    to = mixed(entry.to, strength)
    fits.push(Reading { old_color: entry.from, to, likeness: "tint", strength, error })
  }

  fits.min_by(fit => {
    squares =
      [0, 1, 2].sum(i => (100 * channels(fill)[i] - mix(entry.from, i, fit.strength)).pow(2))
    (fit.error, squares)
  })
}

// The readings of the first likeness that has any, in the mapping's order.
fn readings(fill: Color, mapping: Mapping) -> List<Reading> {
  for tolerance in [0, mapping.tolerance] {
    near = mapping.colors.filter_map(entry => as_near(fill, entry, tolerance))
    if not near.is_empty() { return near }
  }

  mapping.colors.filter_map(entry => as_tint(fill, entry, mapping.tolerance))
}

pub fn best_reading(fill: Color, mapping: Mapping) -> Reading? {
  best = try readings(fill, mapping).min_by(reading => (reading.error, -reading.strength))
  is_kept = mapping.colors.has(MappingEntry { from: best.old_color, to: best.old_color })
  if is_kept { Reading { ..best, to: fill } } else { best }
}

// The first old color that would give another result, if it were alone in the mapping.
pub fn also_fits(fill: Color, mapping: Mapping) -> Color? {
  best = try best_reading(fill, mapping)
  if best.old_color == fill { return none }
  mapping.colors
    .filter_map(entry => best_reading(fill, Mapping { ..mapping, colors: [entry] }))
    .first_where(other => other.to != best.to)?.old_color
}

fn luminance(color: Color) -> F64 {
  [0, 1, 2].sum(i => {
    value = F64(channels(color)[i]) / 255.0
    linear = if value <= 0.04045 { value / 12.92 } else { ((value + 0.055) / 1.055).pow(2.4) }
    [0.2126, 0.7152, 0.0722][i] * linear
  })
}

// WCAG's ratio, rounded down. The small term keeps a float just under 21 from becoming 20.99.
fn ratio(a: Color, b: Color) -> Contrast {
  (first, second) = (luminance(a) + 0.05, luminance(b) + 0.05)
  hundredths = 100.0 * max(first, second) / min(first, second) + 0.000000001
  Contrast.units(hundredths.floor().to_int() else panic("a ratio is from 1 to 21"))
}

// Worked out by hand.
expect ratio(Ink.red.color(), Ink.green.color()) == 2.91
expect ratio(Ink.red.color(), Ink.blue.color()) == 2.14
expect ratio(Ink.green.color(), Ink.blue.color()) == 6.26

// A replacement, a hold or a warning, as a client reads it. Each kind has some of these fields.
pub data Remark is Json {
  shape: Text,
  kind: Text? = none,
  from: Color? = none,
  to: Color? = none,
  old_color: Color? = none,
  likeness: Text? = none,
  strength: Int? = none,
  touches: Text? = none,
  fill: Color? = none,
  other_fill: Color? = none,
  contrast: Contrast? = none,
  was: Contrast? = none,
  limit: Contrast? = none,
  taken_for: Color? = none,
  also_fits: Color? = none,
  instead_of: Color? = none,
}

// A variant under one mapping and one limit.
pub data Outcome {
  shapes: List<Description>,
  replacements: List<Remark> = [],
  holds: List<Remark> = [],
  warnings: List<Remark> = [],
}

fn chosen_for(given: Description, touchups: [Touchup]) -> Color? {
  touchups.last_where(touchup => touchup.shape == given.name)?.fill
}

pub fn outcome(
  shapes: [Description],
  touchups: [Touchup],
  mapping: Mapping,
  limit: Contrast,
) -> Outcome {
  var outcome = Outcome { shapes: copy shapes }
  for at, given in shapes {
    if chosen_for(given, touchups) is some(to) {
      outcome.shapes[at].fill = to
      if to != given.fill {
        outcome.replacements.push(Remark {
          shape: given.name,
          from: given.fill,
          to,
          likeness: "touchup",
        })
      }
    } else if best_reading(given.fill, mapping) is some(best)
        and not given.locked
        and best.to != given.fill {
      outcome.shapes[at].fill = best.to
      outcome.replacements.push(Remark {
        shape: given.name,
        from: given.fill,
        to: best.to,
        old_color: best.old_color,
        likeness: best.likeness,
        strength: best.strength,
      })
    }
  }

  pairs = touching(shapes, outcome.shapes)
  outcome.holds = pairs.flat_map(pair => pair.holds(limit))
  for given in shapes {
    if chosen_for(given, touchups) is some(fill) {
      warning = Remark { shape: given.name, fill }
      instead_of = best_reading(given.fill, mapping)?.to else given.fill
      outcome.warnings.push(Remark { ..warning, kind: "touched_up", instead_of })
      if not palette(mapping).has(fill) {
        outcome.warnings.push(Remark { ..warning, kind: "off_palette" })
      }
    } else if fill_warning(given, mapping) is some(warning) {
      outcome.warnings.push(warning)
    }

    is_guessed = outcome.replacements.any(
      it => it.shape == given.name and (it.likeness == "near" or it.likeness == "tint")
    )
    if is_guessed and mapping.colors.any(entry => entry.to == given.fill) {
      outcome.warnings.push(Remark { shape: given.name, kind: "already_new", fill: given.fill })
    }

    is_checked = pairs.any(pair => (pair.a == given or pair.b == given) and not pair.is_joined())
    if given.lettering and not is_checked {
      outcome.warnings.push(Remark { shape: given.name, kind: "unchecked_lettering" })
    }
  }

  outcome.warnings += pairs.filter_map(pair => pair.near_merge())
  for pair in pairs {
    if pair.is_let_off and pair.low_contrast(limit) is some(low) {
      outcome.warnings.push(Remark { ..low, kind: "faint_lettering" })
    }
  }

  outcome
}

fn palette(mapping: Mapping) -> List<Color> {
  Set.of(mapping.colors.map(entry => entry.to) + [white, samples.black]).keys()
}

// A suggestion, as a client reads it.
pub data Advice is Json { shape: Text, fills: List<Color>, holds_left: Int }

// Tries each color as a touch-up, and judges the whole variant again.
pub fn suggestions(
  shapes: [Description],
  touchups: List<Touchup>,
  mapping: Mapping,
  limit: Contrast,
) -> List<Advice> {
  holds = outcome(shapes, touchups, mapping, limit).holds
  shapes.filter_map(given => {
    holds_left = holds.count(hold => not hold.names(given))
    if given.locked or holds_left == holds.size { return none }
    fills = palette(mapping).filter(fill => {
      after = outcome(shapes, touchups + [Touchup { shape: given.name, fill }], mapping, limit)
      if after.holds.any(hold => hold.names(given)) { return false }
      expect after.holds.size == holds_left
      true
    })

    Advice { shape: given.name, fills, holds_left }
  })
}

fn Remark.names(self, given: Description) -> Bool { @shape == given.name or @touches == given.name }

fn fill_warning(given: Description, mapping: Mapping) -> Remark? {
  warning = Remark { shape: given.name, fill: given.fill }
  best = best_reading(given.fill, mapping) else {
    return if given.locked { none } else { Remark { ..warning, kind: "unmatched" } }
  }

  if given.locked {
    return if best.to == given.fill { none } else { Remark { ..warning, kind: "locked" } }
  }

  other = try also_fits(given.fill, mapping)
  Remark { ..warning, kind: "ambiguous", taken_for: best.old_color, also_fits: other }
}

// Two shapes that touch, with their new fills. `a` is the first of them to list the other.
data Touching { a: Description, b: Description, new_a: Color, new_b: Color, is_let_off: Bool }

fn touching(before: [Description], after: [Description]) -> List<Touching> {
  var pairs = List<Touching>()
  for i, a in before {
    for j, b in before {
      if a.touches.has(b.name) and not pairs.any(pair => pair.a == b and pair.b == a) {
        is_let_off = (a.locked and b.locked) or are_side_by_side(a, b, before)
        pairs.push(Touching { a, b, new_a: after[i].fill, new_b: after[j].fill, is_let_off })
      }
    }
  }

  pairs
}

fn are_side_by_side(a: Description, b: Description, shapes: [Description]) -> Bool {
  a.lettering and b.lettering and shapes.any(c => not c.lettering and touch(a, c) and touch(b, c))
}

fn touch(a: Description, b: Description) -> Bool { a.touches.has(b.name) or b.touches.has(a.name) }

fn Touching.is_joined(self) -> Bool {
  @a.lettering and @b.lettering and @a.fill == @b.fill and @new_a == @new_b
}

fn Touching.holds(self, limit: Contrast) -> List<Remark> {
  var holds = List<Remark>()
  if @a.fill != @b.fill and @new_a == @new_b {
    holds.push(Remark { shape: @a.name, kind: "merged", touches: @b.name, fill: @new_a })
  }

  if not @is_let_off and @low_contrast(limit) is some(low) { holds.push(low) }
  holds
}

fn Touching.low_contrast(self, limit: Contrast) -> Remark? {
  (letters, backdrop) = if @a.lettering { (@a, @b) } else { (@b, @a) }
  if not letters.lettering or @is_joined() or ratio(@new_a, @new_b) >= limit { return none }
  Remark {
    shape: letters.name,
    kind: "low_contrast",
    touches: backdrop.name,
    contrast: ratio(@new_a, @new_b),
    was: ratio(@a.fill, @b.fill),
    limit,
  }
}

fn Touching.near_merge(self) -> Remark? {
  if gap(@a.fill, @b.fill) <= 6 or @new_a == @new_b or gap(@new_a, @new_b) > 6 { return none }
  Remark {
    shape: @a.name,
    kind: "nearly_merged",
    touches: @b.name,
    fill: @new_a,
    other_fill: @new_b,
  }
}

// The old colors that tests draw from. There are few, so that they often meet. Scarlet is near red,
// rose is a tint of it, cream looks the same at several strengths, and snow is near paper.
pub table Ink | code: Str {
  red         | "#ff0000"
  green       | "#00ff00"
  blue        | "#0000ff"
  scarlet     | "#fb0202"
  rose        | "#ff7f7f"
  plum        | "#742549"
  cream       | "#f5f0e1"
  snow        | "#fafafa"
  paper       | "#ffffff"
}

pub fn Ink.color(self) -> Color { samples.hex(@code) }

pub type Percent = Int where 0 <= it <= 100
pub type Drift = Int where -7 <= it <= 7
pub type SmallDrift = Int where -2 <= it <= 2

// A fill, which may or may not be close enough to its ink to be recognized.
pub type Paint = solid(Ink) | drifted(Ink, [Drift; 3]) | lightened(Ink, Percent, [SmallDrift; 3])

pub fn Paint.color(self) -> Color {
  match self {
    :solid(ink) => ink.color()
    :drifted(ink, drift) => color_of(i => (channels(ink.color())[i] + drift[i]).clamp(0, 255))
    :lightened(ink, strength, drift) => {
      color_of(i => (channels(mixed(ink.color(), strength))[i] + drift[i]).clamp(0, 255))
    }
  }
}

// What a mapping says of an ink.
pub type Target = red | green | blue | scarlet | itself | unlisted

pub table Leeway | tolerance: Tolerance {
  usual          | 6
  nothing        | 0
  slight         | 2
  widest         | 32
}

// It has a target for each ink. Black is always listed, since a mapping can't be empty.
pub data Plan { targets: [Target; 9], leeway: Leeway }

pub fn Plan.mapping(self) -> Mapping {
  var pairs = List<(Color, Color)>()
  for ink in Ink.all {
    to = match @targets[Int(ink)] {
      :red => Ink.red
      :green => Ink.green
      :blue => Ink.blue
      :scarlet => Ink.scarlet
      :itself => ink
      :unlisted => continue
    }

    pairs.push((ink.color(), to.color()))
  }

  samples.mapping_of(pairs + [(samples.black, samples.black)], @leeway.tolerance)
}

pub type Part = plain | lettering | locked | locked_lettering

// Which of two neighbors lists the other.
pub type Link = forward | back | both | apart

// Three shapes in a row. The last link joins its two ends.
pub data Row { paints: [Paint; 3], parts: [Part; 3], links: [Link; 3] }

pub fn Row.shapes(self) -> List<Description> {
  names: List<Name> = ["left", "middle", "right"]
  List.filled_by(3, i => {
    var touches = List<Name>()
    for other in 0..3 {
      lists_next = other == (i + 1) % 3 and @links[i] is :forward | :both
      lists_previous = i == (other + 1) % 3 and @links[other] is :back | :both
      if lists_next or lists_previous { touches.push(names[other]) }
    }

    Description {
      name: names[i],
      fill: @paints[i].color(),
      touches,
      locked: @parts[i] is :locked | :locked_lettering,
      lettering: @parts[i] is :lettering | :locked_lettering,
    }
  })
}

// A touch-up for each shape of a row, or none.
pub data Retouch { paints: [Paint?; 3] }

// It leaves locked shapes out, since the tests of refusals cover those.
pub fn Retouch.of(self, shapes: [Description]) -> List<Touchup> {
  var touchups = List<Touchup>()
  for at, given in shapes {
    if @paints[at] is some(paint) and not given.locked {
      touchups.push(Touchup { shape: given.name, fill: paint.color() })
    }
  }

  touchups
}
