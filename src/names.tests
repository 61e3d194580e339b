expect is_blank("") and is_blank("\u{a0}\u{200b}\u{fe0f}\u{e0041}\u{2800}")
expect not is_blank("\u{200b}T") and not is_blank("李") and not is_blank("🐑")

expect key("Ta\u{200b}\u{304}ne") == key("TĀNE")
expect key("Tama R") != key("Tamar") and key("Tāne") != key("Tane")

table Unseen         | text: Str {
  nothing            | ""
  zero_width_space   | "\u{200b}"
  joiner             | "\u{200d}"
  word_joiner        | "\u{2060}"
  byte_order_mark    | "\u{feff}"
  soft_hyphen        | "\u{ad}"
  variation_selector | "\u{fe0f}"
  tag                | "\u{e0041}"
}

table Gap        | text: Str {
  space          | " "
  two_spaces     | "  "
  no_break_space | "\u{a0}"
  thin_space     | "\u{2009}"
  wide_space     | "\u{3000}"
  blank_braille  | "\u{2800}"
}

test "invisible characters and spacing never make a different name" (
  first: Text,
  last: Text,
  unseen: Unseen,
  gap: Gap,
) {
  plain = key("{first} {last}")
  expect key("{gap.text}{first}{gap.text}{unseen.text}{gap.text}{last}{gap.text}") == plain
  expect key("{first} {last}".char_list().map(char => "{unseen.text}{char}").join("")) == plain
  expect key("{first} {last}x") != plain
}

table Apostrophe | text: Str {
  straight       | "\u{27}"
  left_quote     | "\u{2018}"
  right_quote    | "\u{2019}"
  okina          | "\u{2bb}"
  modifier       | "\u{2bc}"
}

// Each piece is some text, and the apostrophe that follows it in each of two spellings.
test "the choice of apostrophes never makes a different name, but leaving them out does" (
  pieces: List<(Text, Apostrophe, Apostrophe)>,
  last: Text,
) {
  one = pieces.map(((text, apostrophe, _)) => "{text}{apostrophe.text}").join("") + last
  other = pieces.map(((text, _, apostrophe)) => "{text}{apostrophe.text}").join("") + last
  without = pieces.map(((text, _, _)) => text).join("") + last
  expect key(one) == key(other)
  expect (key(one) == key(without)) == pieces.is_empty()
}

test "just those five characters count as an apostrophe" {
  straight = key("O'Neil")
  chars = List.filled_by(0x1_0000, code => Char.of(u32(code))).filter_map(char => char)
  matching = chars.filter(char => key("O{char}Neil") == straight).map(char => "{char}")
  expect matching == Apostrophe.all.map(each => Text(each.text)).sorted()
}

// Ignoring case turns the one letter U+0149 into U+02BC and an n.
expect Apostrophe.all.all(each => key("\u{149}") == key("{each.text}N"))

expect key("Tama") != key("\u{422}ama")  // a Cyrillic T

test "a manager may enter just the names that can be saved and aren't blank" (text: Text) {
  typed = text + each("", "\u{200b}", "\u{200e}", "\t", "a".repeat(99))
  expect (NewName.of(typed) is not none) == (Name.of(typed) is not none and not is_blank(typed))
}
