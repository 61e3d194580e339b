expect is_blank("") and is_blank("\u{a0}\u{200b}\u{fe0f}\u{e0041}\u{2800}")
expect not is_blank("\u{200b}T") and not is_blank("李") and not is_blank("🐑")

expect key("Ta\u{200b}\u{304}ne") == key("TĀNE")
expect key("Tama R") != key("Tamar") and key("Tāne") != key("Tane")

table Unseen         | text: Str {
  nothing            | ""
  zero_width_space   | "\u{200b}"
  joiner             | "\u{200d}"
  word_joiner        | "\u{2060}"
  byte_order_mark    | "\u{feff}"
  soft_hyphen        | "\u{ad}"
  variation_selector | "\u{fe0f}"
  tag                | "\u{e0041}"
}

table Gap        | text: Str {
  space          | " "
  two_spaces     | "  "
  no_break_space | "\u{a0}"
  thin_space     | "\u{2009}"
  wide_space     | "\u{3000}"
  blank_braille  | "\u{2800}"
}

test "invisible characters and spacing never make a different name" (
  first: Text,
  last: Text,
  unseen: Unseen,
  gap: Gap,
) {
  plain = key("{first} {last}")
  expect key("{gap.text}{first}{gap.text}{unseen.text}{gap.text}{last}{gap.text}") == plain
  expect key("{first} {last}".char_list().map(char => "{unseen.text}{char}").join("")) == plain
  expect key("{first} {last}x") != plain
}
