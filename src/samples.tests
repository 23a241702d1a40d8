// Values that several modules' tests share.
import ./color { Color }

pub fn hex(text: Str) -> Color { Color.read(text) else panic("that isn't a color") }

pub const navy = hex("#1b3a6b")
pub const gold = hex("#f2b705")
pub const black = hex("#000000")
