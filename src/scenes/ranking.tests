// The order of the board, and the penalty marks that break its ties.
import server/scenarios
import ./helpers/requests {
  add_shearer, count_out, get_board, is_refused, recount, set_marks, summary,
}
import ./helpers/server { with_server }

with scenarios

test "the board is ordered by tally, then penalty marks, then stand" {
  with_server(() => {
    for (stand, name) in [(10, "Hine"), (2, "Bruce"), (1, "Tama")] { _ = add_shearer(stand, name) }
    expect summary(get_board()) == "1 Tama 0, 2 Bruce 0, 3 Hine 0"

    for stand in [1, 2, 10] { _ = count_out(stand, 1, 50) }
    expect set_marks(1, 2).status() == 204
    expect summary(get_board()) == "1 Bruce 50, 2 Hine 50, 3 Tama 50"

    _ = recount(1, 1, 51)  // One more sheep outweighs any number of marks.
    expect summary(get_board()) == "1 Tama 51, 2 Bruce 50, 3 Hine 50"
  })
}

test "penalty marks are set as a total, and are never negative" {
  with_server(() => {
    _ = add_shearer(1, "Tama")
    for marks in [3, 1] { expect set_marks(1, marks).status() == 204 }
    expect set_marks(1, -1).status() == 400
    expect is_refused(set_marks(2, 1), 404, "empty_stand")
    expect get_board().int_at("places.0.penalty_marks") == 1
  })
}
