// What a person sees of a name, on the board or on the contractor's sheet.
import unicode

pub fn is_blank(name: Str) -> Bool {
  name.chars.all(char => is_gap(char) or unicode.is_default_ignorable(char))
}

// Two names are the same if they have the same key. It ignores case, how an accent was typed,
// which apostrophe was typed, invisible characters, and all spacing but where one word ends and the
// next begins.
pub fn key(name: Str) -> Text {
  var shown = ""
  for char in name.chars {
    if not unicode.is_default_ignorable(char) { shown.push_char(char) }
  }

  words = unicode.split_where(shown, is_gap).filter(word => not word.is_empty())

  // Apostrophes come last, since ignoring case can make one, as it does of the letter ŉ.
  var folded = ""
  for char in unicode.name_key(words.join(" ")).chars {
    folded.push_char(if is_apostrophe(char) { '\'' } else { char })
  }

  folded
}

fn is_apostrophe(char: Char) -> Bool {
  char is '\'' | '\u{2018}' | '\u{2019}' | '\u{2bb}' | '\u{2bc}'
}

// Unicode doesn't count the blank Braille cell as a space, though it looks like one.
fn is_gap(char: Char) -> Bool { char.is_space() or char == '\u{2800}' }
