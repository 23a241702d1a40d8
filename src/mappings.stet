// A mapping from old colors to new ones, and how a fill is recognized as an old color.
import json { Json }
import ./color { Color, Strength, Tolerance, black, white }
import ./tints { Fit, best_fit, is_tint }

pub data MappingEntry is Json { from: Color, to: Color }

pub type MappingEntries = List<MappingEntry>
  where 1 <= it.size <= 100, "must have 1 to 100 colors",
    has_no_repeats(it), "can't map the same old color twice"

fn has_no_repeats(colors: [MappingEntry]) -> Bool {
  every i in 0..colors.size {
    every j in 0..i { colors[i].from != colors[j].from }
  }
}

pub data Mapping is Json { colors: MappingEntries, tolerance: color.Tolerance = 6 }

// The colors that a designer is offered for a touch-up.
pub fn Mapping.palette(self) -> List<Color> {
  claim every color: Color { result.has(color) == @is_in_palette(color) }
  claim result.all_distinct(it => it)

  var palette = List<Color>()
  for entry in @colors { palette.push_unique(entry.to) }
  palette.push_unique(white)
  palette.push_unique(black)
  palette
}

pub fn Mapping.is_in_palette(self, color: Color) -> Bool {
  color == white or color == black or @is_new_color(color)
}

pub fn Mapping.is_new_color(self, color: Color) -> Bool { @colors.any(entry => entry.to == color) }

// How a fill came by its new color. A mapping finds only the first three.
pub type Likeness = exact | near | tint | touchup

// A fill that's recognized as `from` at some strength, which is 100 unless it's a tint. `error` is
// how far the fill is from that.
pub data Match {
  fill: Color,
  from: Color,
  to: Color,
  likeness: Likeness,
  strength: Strength,
  error: Int,
}

// A color that's mapped to itself is kept, and so is whatever is taken for it.
pub fn Match.new_fill(self) -> Color {
  if @to == @from { @fill } else { @to.tint(@strength) }
}

// Returns the old color that explains `fill` best. A near match comes before any tint, so that a
// brand color that has drifted lighter is corrected, and isn't kept as a 98% tint.
pub fn Mapping.recognize(self, fill: Color) -> Match? {
  claim never panics

  // An old color becomes just what the mapping says, whatever else it's close to.
  claim every entry in @colors {
    if entry.from == fill { result is some(found) and found.new_fill() == entry.to }
  }

  // A near match becomes the new color of the nearest old one, unless that's kept.
  claim every entry in @colors {
    if is_near(fill, entry.from, @tolerance) {
      result is some(found)
        and (found.to == found.from or found.new_fill() == found.to)
        and fill.distance(found.from) <= fill.distance(entry.from)
    }
  }

  // A fill is only taken for a color that it's close to, or for a tint of one.
  claim if result is some(found) {
    @colors.has(MappingEntry { from: found.from, to: found.to })
      and fill.distance(found.from.tint(found.strength)) <= @tolerance + 1
  }

  // A fill that's taken for a kept color stays as it is.
  claim if result is some(found) and found.to == found.from { found.new_fill() == fill }

  // A tint of any other becomes the new color at the same strength.
  claim if result is some(found) and found.likeness is :tint {
    5 <= found.strength <= 99
      and (found.to == found.from or found.new_fill() == found.to.tint(found.strength))
  }

  // A tint is always found, unless the fill is a near match. It's the one with the smallest error.
  claim every entry in @colors {
    every strength: Strength {
      if is_tint(fill, entry.from, strength, @tolerance) {
        result is some(found)
          and (found.likeness is not :tint
            or found.error <= fill.distance(entry.from.tint(strength)))
      }
    }
  }

  // Of two old colors that fit equally well, it's taken for the stronger tint.
  claim every entry in @colors {
    if result is some(found) and best_fit(fill, entry.from, @tolerance) is some(fit) {
      fit.error != found.error or fit.strength <= found.strength
    }
  }

  // A match is of the kind that it says, and has the error that it says.
  claim if result is some(found) {
    found.error == fill.distance(found.from.tint(found.strength)) and match found.likeness {
      :exact => found.strength == 100 and fill == found.from
      :near => found.strength == 100 and 0 < found.error <= @tolerance
      :tint => is_tint(fill, found.from, found.strength, @tolerance)
        and every entry in @colors { fill.distance(entry.from) > @tolerance }
      :touchup => false
    }
  }

  nearest = @colors.min_by(entry => fill.distance(entry.from)) else panic("a mapping has a color")
  match_near(nearest, fill, @tolerance)
    else @tints(fill).min_by(tint => (tint.error, -tint.strength))
}

// The fill is this old color, or a near match of it.
pub spec fn is_near(fill: Color, base: Color, tolerance: Tolerance) -> Bool {
  fill == base or (fill != white and fill.distance(base) <= tolerance)
}

// Returns another old color that `fill` is near or is a tint of, and that would turn it into a
// different color. Someone should look at such a guess. An exact match isn't a guess.
pub fn Mapping.rival(self, fill: Color, chosen: Match) -> Color? {
  claim (result is not none) == any entry in @colors { is_rival(entry, fill, chosen, @tolerance) }
  claim if result is some(other) {
    any entry in @colors {
      entry.from == other and is_rival(entry, fill, chosen, @tolerance)
    }
  }

  if chosen.likeness is :exact { return none }
  candidates = @colors.filter_map(entry => {
    match_near(entry, fill, @tolerance) else match_tint(entry, fill, @tolerance)
  })

  candidates.first_where(other => other.new_fill() != chosen.new_fill())?.from
}

spec fn is_rival(entry: MappingEntry, fill: Color, chosen: Match, tolerance: Tolerance) -> Bool {
  if chosen.likeness is :exact { return false }
  is_kept = entry.to == entry.from
  if is_near(fill, entry.from, tolerance) {
    return chosen.new_fill() != if is_kept { fill } else { entry.to }
  }

  best_fit(fill, entry.from, tolerance) is some(fit)
    and chosen.new_fill() != if is_kept { fill } else { entry.to.tint(fit.strength) }
}

fn Mapping.tints(self, fill: Color) -> List<Match> {
  @colors.filter_map(entry => match_tint(entry, fill, @tolerance))
}

fn match_near(entry: MappingEntry, fill: Color, tolerance: color.Tolerance) -> Match? {
  error = fill.distance(entry.from)
  if error > tolerance { return none }

  // White is usually the paper, and not an off-white that has drifted.
  if fill == white and error > 0 { return none }
  likeness: Likeness = if error == 0 { :exact } else { :near }
  Match { fill, from: entry.from, to: entry.to, likeness, strength: 100, error }
}

fn match_tint(entry: MappingEntry, fill: Color, tolerance: color.Tolerance) -> Match? {
  Fit { strength, error } = try best_fit(fill, entry.from, tolerance)
  Match { fill, from: entry.from, to: entry.to, likeness: :tint, strength, error }
}

pub proof fn two_colors_can_be_swapped(mapping: Mapping, a: Color, b: Color) {
  require mapping.colors.has(MappingEntry { from: a, to: b })
  require mapping.colors.has(MappingEntry { from: b, to: a })
  claim mapping.recognize(a) is some(first) and first.new_fill() == b
  claim mapping.recognize(b) is some(second) and second.new_fill() == a
}

// The harm that a client would see is an old color that's left in a logo, however lightly.
pub proof fn no_tint_is_left_behind(mapping: Mapping, entry: MappingEntry, strength: Strength) {
  require mapping.colors.has(entry) and strength >= 5
  claim entry.from.tint(strength) == white
    or mapping.recognize(entry.from.tint(strength)) is not none
}

// Another is a white background that takes on a color which nobody asked for.
pub proof fn white_stays_white(mapping: Mapping) {
  require every entry in mapping.colors { entry.from != white }
  claim mapping.recognize(white) is none
}

// A third is a guess that nobody is told of. If a fill isn't listed itself, and would come out
// differently with one old color alone in the mapping, then it has a rival.
pub proof fn no_guess_is_silent(mapping: Mapping, alone: Mapping, fill: Color) {
  require alone.colors.size == 1 and mapping.colors.has(alone.colors[0])
  require alone.tolerance == mapping.tolerance
  require every entry in mapping.colors { entry.from != fill }
  claim if mapping.recognize(fill) is some(chosen) and alone.recognize(fill) is some(other) {
    other.new_fill() == chosen.new_fill() or mapping.rival(fill, chosen) is not none
  }
}
