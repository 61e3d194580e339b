// The day's sheet, as it's downloaded.
import csv
import server/scenarios
import ./helpers/requests {
  add_shearer, count_out, day_sheet_rows, get_day_sheet, is_refused, recount, remove_shearer,
  set_marks,
}
import ./helpers/server { with_server }

with scenarios

test "the contractor's sheet has the latest counts, and a blank for a run that wasn't counted" {
  with_server(() => {
    for (stand, name) in [(1, "Tāne"), (2, "Bruce"), (3, "Hine")] { _ = add_shearer(stand, name) }
    for (stand, run, count) in [(1, 4, 40), (1, 1, 50), (2, 1, 45), (2, 2, 0), (2, 4, 44)] {
      _ = count_out(stand, run, count)
    }

    _ = recount(2, 4, 46)
    _ = set_marks(2, 3)
    expect day_sheet_rows() == [
      "date,rank,stand,shearer,tally,penalty marks,run 1,run 2,run 4",
      "2027-03-01,1,2,Bruce,91,3,45,0,46",
      "2027-03-01,2,1,Tāne,90,0,50,,40",
      "2027-03-01,3,3,Hine,0,0,,,",
    ]

    sheet = get_day_sheet()
    expect sheet.header("content-type") == "text/csv; charset=utf-8"
    expect sheet.header("content-disposition").contains("tallies-2027-03-01.csv")
  })
}

test "the sheet's columns are in order of run, and a name isn't read as a number" {
  with_server(() => {
    _ = add_shearer(100, "007")
    for run in [50, 10, 9] { _ = count_out(100, run, run * 2_000) }
    expect csv.rows(get_day_sheet().body, ',').map(row => row[2..].join("|")) == [
      "stand|shearer|tally|penalty marks|run 9|run 10|run 50",
      "100|'007|138000|0|18000|20000|100000",
    ]
  })
}

test "a shearer who is taken off leaves no column, count or marks for the next on his stand" {
  with_server(() => {
    for (stand, name) in [(1, "Tama"), (2, "Hine")] { _ = add_shearer(stand, name) }
    for (stand, run, count) in [(1, 3, 0), (2, 1, 48)] { _ = count_out(stand, run, count) }
    _ = set_marks(1, 3)
    expect day_sheet_rows()[0] == "date,rank,stand,shearer,tally,penalty marks,run 1,run 3"

    expect remove_shearer(1).status() == 204 and add_shearer(1, "Wi").status() == 204
    expect is_refused(recount(1, 3, 5), 409, "not_counted")
    expect day_sheet_rows() == [
      "date,rank,stand,shearer,tally,penalty marks,run 1",
      "2027-03-01,1,2,Hine,48,0,48",
      "2027-03-01,2,1,Wi,0,0,",
    ]
  })
}

test "a day with no shearers has no sheet" {
  with_server(() => { expect is_refused(get_day_sheet(), 404, "no_shearers") })
}
