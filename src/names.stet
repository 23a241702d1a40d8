// The names that people give to libraries, variants and shapes. They're compared exactly.

pub type Name = Text
  where 1 <= it.char_count() <= 80, "must have 1 to 80 characters",
    is_printable(it), "can't be blank or have control characters"

fn is_printable(text: Str) -> Bool {
  not text.is_blank() and text.bytes.all(byte => byte >= ' ' and byte != 0x7f)
}

expect Name.of("Café mark (dark)") is not none
expect Name.of(each("", "  ", "a\nb", "a".repeat(81))) is none
