// The rules for a shearer's name or a class of sheep: what's allowed, and which are the same.
import unicode

// What can be saved. It's wider than `NewName`, so that what older releases saved can still be
// read. No request is read into it, so it needs no message.
pub type Name = Text where is_name(it)

fn is_name(text: Str) -> Bool {
  text.char_count() <= 100
    and not unicode.trim(text).is_empty()
    and not text.chars.any(char => char.is_unsafe_to_print())
}

// What a manager may enter. He's told the first fault in this list, so it doesn't refine `Name`,
// whose test would then come before the one for a hidden character.
pub type NewName = Text
  where not needs_only_retyping(it), "has a hidden character, and should be typed afresh",
    is_name(it), "must be 1 to 100 printable characters",
    not is_blank(it), "can't be blank"

// Whether it has unprintable characters, and would be accepted without them.
fn needs_only_retyping(text: Str) -> Bool {
  var printable = ""
  for char in text.chars {
    if not char.is_unsafe_to_print() { printable.push_char(char) }
  }

  printable != text and is_name(printable) and not is_blank(printable)
}

pub fn is_blank(name: Str) -> Bool {
  name.chars.all(char => is_gap(char) or unicode.is_default_ignorable(char))
}

// Two names are the same if they have the same key. It ignores case, how an accent was typed,
// which apostrophe was typed, invisible characters, and all spacing but where one word ends and the
// next begins.
pub fn key(name: Str) -> Text {
  var shown = ""
  for char in name.chars {
    if not unicode.is_default_ignorable(char) { shown.push_char(char) }
  }

  words = unicode.split_where(shown, is_gap).filter(word => not word.is_empty())

  // Apostrophes come last, since ignoring case can make one, as it does of the letter ŉ.
  var folded = ""
  for char in unicode.name_key(words.join(" ")).chars {
    folded.push_char(if is_apostrophe(char) { '\'' } else { char })
  }

  folded
}

fn is_apostrophe(char: Char) -> Bool {
  char is '\'' | '\u{2018}' | '\u{2019}' | '\u{2bb}' | '\u{2bc}'
}

// Unicode doesn't count the blank Braille cell as a space, though it looks like one.
fn is_gap(char: Char) -> Bool { char.is_space() or char == '\u{2800}' }
