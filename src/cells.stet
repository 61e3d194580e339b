// How a name or a class is written on a sheet, so that a spreadsheet leaves it as it is.
import csv
import time
import unicode

// The writer puts a ' before any of its `:codes` that has a digit. If we added the ' ourselves, it
// would add a second.
pub fn format_of(name: Str) -> csv.ColumnFormat {
  if is_month_and_number(unicode.trim(name)) { :codes } else { :words }
}

fn is_month_and_number(text: Str) -> Bool {
  (first_number, after) = unicode.split_prefix_where(text, is_digit)
  if not first_number.is_empty() {
    return is_month(unicode.split_prefix_where(after, is_joiner).1)
  }

  (before, last_number) = unicode.split_suffix_where(text, is_digit)
  not last_number.is_empty() and is_month(unicode.split_suffix_where(before, is_joiner).0)
}

fn is_digit(char: Char) -> Bool { char is '0'..='9' }

fn is_joiner(char: Char) -> Bool { char.is_space() or char is '-' | '/' | '.' }

fn is_month(word: Str) -> Bool {
  word.equals_no_case_ascii("Sept") or time.month_names.any(month => {
    word.equals_no_case_ascii(month) or word.equals_no_case_ascii(month.first_bytes(3))
  })
}
