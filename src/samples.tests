// Values that several modules' tests share.
import ./artwork { Description, Touchup }
import ./color { Color }
import ./mappings { Mapping, MappingEntry }
import ./names { Name }

pub fn hex(text: Str) -> Color { Color.read(text) else panic("that isn't a color") }

pub const navy = hex("#1b3a6b")
pub const gold = hex("#f2b705")
pub const teal = hex("#0b5d5a")
pub const red = hex("#b3261e")
pub const black = color.black

pub fn mapping_of(pairs: [(Color, Color)], tolerance: color.Tolerance = 6) -> Mapping {
  Mapping { colors: pairs.map(((from, to)) => MappingEntry { from, to }), tolerance }
}

pub fn shape(name: Name, fill: Color, touches: List<Name> = []) -> Description {
  Description { name, fill, touches }
}

pub fn lettering(name: Name, fill: Color, touches: List<Name> = []) -> Description {
  Description { name, fill, touches, lettering: true }
}

pub fn touchup(shape_name: Name, fill: Color) -> Touchup { Touchup { shape: shape_name, fill } }
