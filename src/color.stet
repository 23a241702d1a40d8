// Opaque sRGB colors, their tints, and the contrast between them. It's all in whole numbers, so a
// result is the same on every machine.
import codec
import colors

pub data Color { red: u8, green: u8, blue: u8 }

pub const white = Color { red: 255, green: 255, blue: 255 }
pub const black = Color { red: 0, green: 0, blue: 0 }

pub Color is Shown {
  fn text(self) -> Text { "#{codec.hex([@red, @green, @blue])}" }
}

// Other CSS forms are refused, since some are translucent or outside sRGB.
pub Color is FromText {
  misfit = "must be a color such as #1b3a6b"

  fn read(text: Str) -> Color? {
    [red, green, blue] = try codec.from_hex(try text.strip_prefix("#")) else return none
    Color { red, green, blue }
  }
}

// The largest difference on any one channel.
pub fn Color.distance(self, other: Color) -> Int {
  spec red = (Int(@red) - other.red).abs()
  spec green = (Int(@green) - other.green).abs()
  spec blue = (Int(@blue) - other.blue).abs()
  claim red <= result and green <= result and blue <= result
  claim result == red or result == green or result == blue

  max(gap(@red, other.red), max(gap(@green, other.green), gap(@blue, other.blue)))
}

fn gap(a: u8, b: u8) -> Int { (Int(a) - Int(b)).abs() }

// How far a near match may be from its old color, on each channel.
pub type Tolerance = Int where 0 <= it <= 32

// How much of a color is in a tint, as a percentage. The rest is white.
pub type Strength = Int where 0 <= it <= 100

pub fn Color.tint(self, strength: Strength) -> Color {
  claim is_mix(result.red, @red, strength)
    and is_mix(result.green, @green, strength)
    and is_mix(result.blue, @blue, strength)
  claim result.red >= @red and result.green >= @green and result.blue >= @blue
  claim if strength == 100 { result == self }
  claim if strength == 0 { result == white }

  Color {
    red: lighten(@red, strength),
    green: lighten(@green, strength),
    blue: lighten(@blue, strength),
  }
}

// The channel is mixed with white's 255, and rounded to the nearest. A half is rounded down.
spec fn is_mix(mixed: Int, channel: Int, strength: Int) -> Bool {
  -50 <= 100 * mixed - (channel * strength + 255 * (100 - strength)) < 50
}

fn lighten(channel: u8, strength: Strength) -> u8 { u8(255 - (ink(channel) * strength + 50) / 100) }

// How far a channel is from white.
pub fn ink(channel: u8) -> Int { 255 - Int(channel) }

// The strength at which a tint of `base` comes closest to this color, by least squares. It's none
// if that would be darker than `base`, or if `base` is white, which has no tints.
pub fn Color.strength_as_tint_of(self, base: Color) -> Strength? {
  full = shared_ink(base, base)
  if full == 0 { return none }
  Strength.of((100 * shared_ink(self, base) + full / 2) / full)
}

fn shared_ink(a: Color, b: Color) -> Int {
  ink(a.red) * ink(b.red) + ink(a.green) * ink(b.green) + ink(a.blue) * ink(b.blue)
}

// A contrast ratio, where 4.5 means 4.5 to 1.
pub type Contrast = Decimal(2) where 1 <= it <= 21

// WCAG 2's contrast ratio. It's rounded down, so that 4.499 doesn't pass for 4.5.
pub fn contrast(a: Color, b: Color) -> Contrast {
  (first, second) = (a.brightness(), b.brightness())
  Contrast.units(100 * max(first, second) / min(first, second))
}

const full_light = 1_000_000_000_000

type Light = Int where 0 <= it <= full_light

// The light that each value of a channel gives off.
const light: List<Light> = List.filled_by(256, channel => {
  share = colors.srgb_to_linear(F64(channel) / 255.0)
  Light((share * F64(full_light)).round().to_int() else panic("a share is from 0 to 1"))
})

// WCAG's relative luminance plus its 0.05 for glare, times 10,000 * full_light.
fn Color.brightness(self) -> Int {
  2126 * light[@red] + 7152 * light[@green] + 722 * light[@blue] + 500 * full_light
}

pub proof fn contrast_ignores_order(a: Color, b: Color) { claim contrast(a, b) == contrast(b, a) }

pub proof fn one_color_has_no_contrast(a: Color) { claim contrast(a, a) == 1 }
