// What a person sees of a name, on the board or on the contractor's sheet.
import unicode

pub fn is_blank(name: Str) -> Bool {
  name.chars.all(char => is_gap(char) or unicode.is_default_ignorable(char))
}

// Unicode doesn't count the blank Braille cell as a space, though it looks like one.
fn is_gap(char: Char) -> Bool { char.is_space() or char == '\u{2800}' }

expect is_blank("") and is_blank("\u{a0}\u{200b}\u{fe0f}\u{e0041}\u{2800}")
expect not is_blank("\u{200b}T") and not is_blank("李") and not is_blank("🐑")
