// Putting a shearer on a stand, correcting his name and taking him off.
import server/scenarios { kill, start }
import ./helpers/requests {
  add_shearer, correct_name, count_out, get_board, is_refused, manager, recount, remove_shearer,
  set_marks, summary, today, tomorrow,
}
import ./helpers/server { with_server }

with scenarios

test "a stand has one shearer and a shearer one stand, even after a crash" {
  with_server(() => {
    expect add_shearer(1, "Tama").status() == 204
    kill()
    start([])
    expect is_refused(add_shearer(1, "Bruce"), 409, "stand_taken")
    expect is_refused(add_shearer(2, " TAMA"), 409, "name_taken")
    expect add_shearer(1, "Tama", tomorrow).status() == 204
  })
}

test "a shearer needs a real date, stand and name" {
  with_server(() => {
    for stand in [-1, 0, 101] { expect add_shearer(stand, "Tama").status() == 400 }
    for name in ["", " ", "a\nb", "ā".repeat(101)] { expect add_shearer(1, name).status() == 400 }
    expect add_shearer(1, "Tama", "/days/2027-02-30").status() == 404
    expect add_shearer(100, "ā".repeat(100)).status() == 204
  })
}

test "a shearer isn't added if the request has a field that the route doesn't take" {
  with_server(() => {
    reply = manager().post("{today}/stands", `{"stand": 1, "shearer": "Tama", "penalty_marks": 2}`)
    expect is_refused(reply, 400, "unknown_name") and reply.text_at("field") == "penalty_marks"
    expect summary(get_board()) == ""
  })
}

test "a corrected name keeps its counts and marks, and can't be another shearer's" {
  with_server(() => {
    for (stand, name) in [(1, "tama"), (2, "Bruce")] { _ = add_shearer(stand, name) }
    _ = count_out(1, 1, 50)
    _ = set_marks(1, 2)
    expect correct_name(1, "Tama").status() == 204
    expect is_refused(correct_name(1, "bruce"), 409, "name_taken")
    expect is_refused(correct_name(3, "Hine"), 404, "empty_stand")
    expect summary(get_board()) == "1 Tama 50, 2 Bruce 0"
    expect get_board().int_at("places.0.penalty_marks") == 2
  })
}

test "a shearer can be taken off only while he has no sheep to his name" {
  with_server(() => {
    for (stand, name) in [(1, "Tama"), (2, "Bruce")] { _ = add_shearer(stand, name) }
    _ = count_out(1, 1, 1)
    expect is_refused(remove_shearer(1), 409, "has_sheep")

    _ = recount(1, 1, 0)
    expect remove_shearer(1).status() == 204
    expect summary(get_board()) == "1 Bruce 0"
    expect is_refused(remove_shearer(1), 404, "empty_stand")
  })
}
