// Which names and classes are refused, in what words, and which spellings are one name.
import server/scenarios { Reply }
import ./helpers/requests {
  add_shearer, correct_name, get_board, get_rates, is_refused, set_rate, summary,
}
import ./helpers/server { with_server }

with scenarios

fn is_refused_saying(reply: Reply, field: Str, words: Str) -> Bool {
  is_refused(reply, 400, "bad_request")
    and reply.text_at("field") == field
    and reply.text_at("message").contains(words)
}

fn expect_refused_as_name_and_class(text: Str, words: Str) {
  expect is_refused_saying(add_shearer(1, text), "shearer", words)
  expect is_refused_saying(correct_name(1, text), "shearer", words)
  expect is_refused_saying(set_rate(1, text, 23_550), "class", words)
}

test "a name that shows as nothing is refused" {
  // a zero-width space, a byte-order mark, a soft hyphen, a Hangul filler and a blank Braille cell
  blank = each("\u{200b}", "\u{feff}", " \u{ad} ", "\u{3164}", "\u{2800}")
  with_server(() => {
    expect is_refused(add_shearer(1, blank), 400, "bad_request")
    _ = add_shearer(1, "Tama")
    expect is_refused(correct_name(1, blank), 400, "bad_request")
    expect summary(get_board()) == "1 Tama 0"
  })
}

test "a name that differs only by spacing or an invisible character is the same name" {
  twin = each("Tama  R", "Tama\u{a0}R", "Tama R\u{200b}", "\u{feff}Tama R", "Ta\u{ad}ma R")
  with_server(() => {
    for (stand, name) in [(1, "Tama R"), (2, "Bruce")] { _ = add_shearer(stand, name) }
    expect is_refused(add_shearer(3, twin), 409, "name_taken")
    expect is_refused(correct_name(2, twin), 409, "name_taken")
    expect add_shearer(3, "Tamar").status() == 204
    expect summary(get_board()) == "1 Tama R 0, 2 Bruce 0, 3 Tamar 0"
  })
}

test "a name that differs only by its apostrophe is the same name, and is shown as typed" {
  with_server(() => {
    expect add_shearer(3, "O'Neil").status() == 204
    for twin in ["o’neil", "o‘neil", "o\u{2bb}neil", "o\u{2bc}neil"] {
      expect is_refused(add_shearer(4, twin), 409, "name_taken")
    }

    expect add_shearer(4, "ONeil").status() == 204
    expect is_refused(correct_name(4, "O\u{2bc}Neil"), 409, "name_taken")
    expect correct_name(3, "O’Neil").status() == 204
    expect summary(get_board()) == "1 O’Neil 0, 2 ONeil 0"
  })
}

test "a pasted name or class that has a hidden character is refused in words that say so" {
  with_server(() => {
    _ = add_shearer(2, "Hine")
    before = [get_board().body, get_rates().body]
    expect is_refused_saying(add_shearer(1, "Tama\u{200e}"), "shearer", "hidden character")
    expect is_refused_saying(correct_name(2, "\u{202a}Hine\u{202c}"), "shearer", "hidden character")
    expect is_refused_saying(set_rate(1, "ewes\t", 23_550), "class", "hidden character")
    expect [get_board().body, get_rates().body] == before

    too_long = add_shearer(1, "a".repeat(101))
    expect is_refused_saying(too_long, "shearer", "must be 1 to 100 printable characters")
    expect add_shearer(1, "Tama\u{200b}").status() == 204
  })
}

// It says to type a name afresh just when that would get it accepted.
test "any unprintable character, anywhere in a name, is named unless the name has another fault" {
  set_time_limit(5m)
  unprintable = List
    .filled_by(0x11_0000, code => Char.of(u32(code)))
    .filter_map(char => char)
    .filter(char => char.is_unsafe_to_print())
  expect unprintable.has('\t') and unprintable.has('\u{200e}')

  with_server(() => {
    for char in unprintable {
      for text in ["{char}T", "Ta{char}{char}ma R", "{"ā".repeat(100)}{char}"] {
        expect_refused_as_name_and_class(text, "has a hidden character, and should be typed afresh")
      }

      for text in ["{char}", " {char} ", "\u{200b}{char}", "{"ā".repeat(101)}{char}"] {
        expect_refused_as_name_and_class(text, "must be 1 to 100 printable characters")
      }
    }

    expect_refused_as_name_and_class("", "must be 1 to 100 printable characters")
    expect_refused_as_name_and_class("\u{200b}", "can't be blank")
  })
}
