import ./samples { gold, hex, navy }

test "a color is read in either case, and written in lower case" {
  expect Color.read("#1B3a6B") == Color { red: 0x1b, green: 0x3a, blue: 0x6b }
  expect "{hex("#0A0B0C")}" == "#0a0b0c"
  expect Color.read(each("", "#", "1b3a6b", "#fff", "#1b3a6b80", "#1b3a6g", "#+1+2+3", "red"))
    is none
}

test "a color reads back" (color: Color) { expect Color.read("{color}") == color }

test "distance is the largest gap on one channel" {
  expect navy.distance(navy) == 0
  expect navy.distance(hex(each("#203b6a", "#1a356c", "#1c3970"))) == 5
}

test "a tint is a mix with white" {
  expect navy.tint(50) == hex("#8d9cb5")
  expect gold.tint(20) == hex("#fcf1cd")
}

test "a tint's strength is found again" {
  strength = each(0..=100)
  expect navy.tint(strength).strength_as_tint_of(navy) == strength
}

test "a shade isn't a tint, and white has none" {
  expect black.strength_as_tint_of(navy) is none
  expect navy.strength_as_tint_of(white) is none
}

test "contrast has WCAG's published values" {
  expect contrast(black, white) == 21
  expect contrast(hex("#767676"), white) == 4.54
  expect contrast(hex("#777777"), white) == 4.47  // 4.478, rounded down
  expect contrast(hex("#ff0000"), white) == 3.99
  expect contrast(hex("#00ff00"), white) == 1.37
  expect contrast(hex("#0000ff"), white) == 8.59
}

// WCAG 2's formula as it's written, in floats.
fn luminance(color: Color) -> F64 {
  0.2126 * linear(color.red) + 0.7152 * linear(color.green) + 0.0722 * linear(color.blue)
}

fn linear(channel: u8) -> F64 {
  value = F64(channel) / 255.0
  if value <= 0.04045 { value / 12.92 } else { ((value + 0.055) / 1.055).pow(2.4) }
}

test "contrast is WCAG's ratio, rounded down" (a: Color, b: Color) {
  (first, second) = (luminance(a) + 0.05, luminance(b) + 0.05)
  hundredths = 100.0 * max(first, second) / min(first, second)
  expect -0.000001 < hundredths - F64(contrast(a, b).units) < 1.0
}
