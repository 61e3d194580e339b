// How a name or a class is written on a sheet, so that a spreadsheet leaves it as it is.
import csv
import time
import unicode

pub fn column_of(heading: Str, headings: [Text]) -> Int {
  headings.find(heading) else panic("the sheet has that heading")
}

// Adds rows to a sheet, and guards their cells in the columns that hold a name or a class.
pub fn write_rows(edit sheet: csv.Writer, rows: [List<Text>], name_columns: [Int]) {
  var formats = List<csv.ColumnFormat>()
  for column in name_columns { formats.grow_to(column + 1, :general) }

  for i, row in rows {
    // A shearer may have over a thousand rows, so a cell that repeats keeps its format.
    for column in name_columns {
      if i == 0 or row[column] != rows[i - 1][column] { formats[column] = format_of(row[column]) }
    }

    // There are no nulls, but only this call takes a format for each cell.
    sheet.write_row_with_nulls(row, [], formats)
  }
}

// The writer puts a ' before any of its `:codes` that has a digit. If we added the ' ourselves, it
// would add a second.
fn format_of(name: Str) -> csv.ColumnFormat {
  if is_month_and_number(unicode.trim(name)) { :codes } else { :words }
}

fn is_month_and_number(text: Str) -> Bool {
  (first_number, after) = unicode.split_prefix_where(text, is_digit)
  if not first_number.is_empty() {
    return is_month(unicode.split_prefix_where(after, is_joiner).1)
  }

  (before, last_number) = unicode.split_suffix_where(text, is_digit)
  not last_number.is_empty() and is_month(unicode.split_suffix_where(before, is_joiner).0)
}

fn is_digit(char: Char) -> Bool { char is '0'..='9' }

fn is_joiner(char: Char) -> Bool { char.is_space() or char is '-' | '/' | '.' }

fn is_month(word: Str) -> Bool {
  word.equals_no_case_ascii("Sept") or time.month_names.any(month => {
    word.equals_no_case_ascii(month) or word.equals_no_case_ascii(month.first_bytes(3))
  })
}
