// The names that people give to libraries, variants and shapes. They're compared exactly, though
// `State.rules` keeps a new variant from taking another's name in a second spelling.

pub type Name = Text
  where 1 <= it.char_count() <= 80, "must have 1 to 80 characters",
    is_printable(it), "can't be blank or have control characters"

// A variant's name is part of its address, so it's limited as a file's name is, and to what the
// server accepts in a path.
pub type VariantName = Name
  where is_path_part(it), "can't have a slash or a backslash, or begin with a dot",
    not has_dot_segment(it), "can't have a part, split at semicolons, that's just . or ..",
    it != "\u{fffd}", "can't be just the replacement character"

fn is_path_part(text: Str) -> Bool {
  not (text.has('/') or text.has('\\') or text.starts_with("."))
}

fn has_dot_segment(text: Str) -> Bool { text.split(';').any(piece => piece is "." | "..") }

fn is_printable(text: Str) -> Bool {
  not text.is_blank() and not text.chars.any(char => Int(char) is 0..=0x1f | 0x7f..=0x9f)
}

expect Name.of("Café mark (dark)") is not none
expect Name.of(each("", "  ", "a\nb", "a\u{85}b", "a".repeat(81))) is none
expect VariantName.of(each("light/dark", "a\\b", ".", "..", "..;")) is none
