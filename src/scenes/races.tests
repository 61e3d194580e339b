// Requests that are sent at the same time. Each scene runs with its tasks in many orders.
import csv
import tasks
import server/scenarios { OpenStream, Reply }
import ./helpers/requests {
  add_shearer, carry_over, correct_name, count_out, gang_on, get_board, get_pay, is_refused,
  next_board, open_screen, recount, remove_shearer, reopen, set_marks, set_rate, sign_off, summary,
  tomorrow,
}
import ./helpers/sample_days { count_fifty_dollars, count_tama_and_hine, sign_off_gang }
import ./helpers/server { with_server }

with scenarios

test "when two managers count out the same run, one count stands and the other is refused" {
  with_server(() => {
    _ = add_shearer(1, "Tama")
    statuses = simulate(only: [], () => tasks.map_index(2, i => count_out(1, 1, 50 + i).status()))
    expect statuses.sorted() == [204, 409]
    expect statuses.find(204) == get_board().int_at("places.0.tally") - 50
  })
}

test "when sixteen recounts of one count are sent at once, just one is saved" {
  with_server(() => {
    count_tama_and_hine()
    _ = recount(1, 1, 49)
    replies =
      simulate(only: [], () => tasks.map_index(16, i => recount(1, 1, count: 60 + i, replaces: 49)))

    saved = replies.find_where(reply => reply.status() == 204) else panic("none was saved")
    expect replies.count(reply => is_refused(reply, 409, "count_changed")) == 15
    expect summary(get_board()) == "1 Tama {60 + saved}, 2 Hine 51"
  })
}

test "when two managers put one name on two stands, only one of them gets it" {
  with_server(() => {
    _ = add_shearer(1, "Bruce")
    (added, renamed) = simulate(
      only: [],
      () => tasks.all(() => add_shearer(2, "Tama"), () => correct_name(1, "TAMA")),
    )

    if added.status() == 204 {
      expect is_refused(renamed, 409, "name_taken")
      expect summary(get_board()) == "1 Bruce 0, 2 Tama 0"
    } else {
      expect is_refused(added, 409, "name_taken") and renamed.status() == 204
      expect summary(get_board()) == "1 TAMA 0"
    }
  })
}

test "a shearer who is taken off while his pen is counted out loses no confirmed count" {
  with_server(() => {
    _ = add_shearer(1, "Tama")
    (counted, removed) =
      simulate(only: [], () => tasks.all(() => count_out(1, 1, 50), () => remove_shearer(1)))

    if counted.status() == 204 {
      expect is_refused(removed, 409, "has_sheep")
      expect summary(get_board()) == "1 Tama 50"
    } else {
      expect is_refused(counted, 404, "empty_stand") and removed.status() == 204
      expect summary(get_board()) == ""
    }
  })
}

// Acts as a screen until its stream goes quiet, and returns the last board that it read.
fn last_board(screen: OpenStream) -> Reply {
  var shown = next_board(screen)
  while screen.next(2s).end is not :gave_up { shown = get_board() }

  shown
}

test "entries made at the same time are all kept, and a screen ends on the last board" {
  with_server(() => {
    for (stand, name) in [(1, "Tama"), (2, "Bruce")] { _ = add_shearer(stand, name) }
    _ = count_out(1, 1, 50)
    screen = open_screen()
    (shown, _, _, _, _) = simulate(
      only: [],
      () => tasks.all(
        () => last_board(screen),
        () => recount(1, 1, 45),
        () => count_out(1, 2, 10),
        () => count_out(2, 1, 55),
        () => set_marks(1, 1),
      ),
    )

    expect summary(get_board()) == "1 Bruce 55, 2 Tama 55"
    expect shown.body == get_board().body
  })
}

test "counts that race a sign-off are either refused or paid" {
  set_time_limit(2m)
  with_server(() => {
    day = "/days/2027-04-01"
    _ = add_shearer(1, "Tama", day)
    for run in 1..=16 { _ = set_rate(run, "=ewes", 10_000, day) }
    _ = count_out(1, 1, 10, day)
    (counts, signed) = simulate(
      only: [],
      () => tasks.all(
        () => tasks.map_index(15, i => count_out(1, 2 + i, 10, day)),
        () => sign_off(day),
      ),
    )

    expect signed.status() == 204
    expect counts.all(reply => reply.status() == 204 or is_refused(reply, 409, "signed_off"))
    sheep = 10 + 10 * counts.count(reply => reply.status() == 204)
    expect csv.rows(get_pay("2027-04-01", "2027-04-01").body, ',')[1..]
      == [["Tama", "2027-04-01", "1", "'=ewes", "100.00", "{sheep}", "{sheep}.00", "{sheep}.00"]]
  })
}

test "a count with no rate and a sign-off that race aren't both saved" {
  with_server(() => {
    _ = add_shearer(1, "Tama")
    (counted, signed) =
      simulate(only: [], () => tasks.all(() => count_out(1, 1, 50), () => sign_off()))
    if counted.status() == 204 {
      expect is_refused(signed, 409, "rate_missing")
    } else {
      expect is_refused(counted, 409, "signed_off") and signed.status() == 204
    }
  })
}

test "a pay sheet that races a correction shows each sign-off with its own counts" {
  with_server(() => {
    count_fifty_dollars()
    _ = sign_off()
    (sheets, statuses) = simulate(
      only: [],
      () => tasks.all(
        () => List.filled_by(4, _ => get_pay("2027-03-01", "2027-03-01")),
        () => [reopen().status(), recount(1, 1, 51).status(), sign_off().status()],
      ),
    )

    expect statuses == [204, 204, 204]
    for sheet in sheets {
      expect is_refused(sheet, 409, "not_signed_off")
        or sheet.body.ends_with("total\r\nTama,2027-03-01,1,ewes,100.00,50,50.00,50.00\r\n")
        or sheet.body.ends_with("total\r\nTama,2027-03-01,2,ewes,100.00,51,51.00,51.00\r\n")
    }
  })
}

test "carry-overs that race entries by hand overwrite nothing, and put no name on two stands" {
  with_server(() => {
    sign_off_gang()
    (carried, moved, (replaced, counted)) = simulate(
      only: [],
      () => tasks.all(
        () => tasks.map_index(2, _ => carry_over("2027-03-01", tomorrow).status()),
        () => add_shearer(3, "TAMA", tomorrow),
        () => (add_shearer(2, "Wi", tomorrow), count_out(2, 1, 45, tomorrow)),
      ),
    )

    expect carried == [204, 204] and counted.status() == 204
    expect moved.status() == 204 or is_refused(moved, 409, "name_taken")
    expect replaced.status() == 204 or is_refused(replaced, 409, "stand_taken")
    leader = if replaced.status() == 204 { "Wi" } else { "Hine" }
    tama = if moved.status() == 204 { "TAMA on 3" } else { "Tama on 1" }
    expect gang_on(tomorrow) == "{leader} on 2, {tama}, O’Neil on 5"
    expect get_board(tomorrow).int_at("places.0.tally") == 45
  })
}

test "a carry-over that races a sign-off is either refused or signed off with the day" {
  with_server(() => {
    sign_off_gang()
    _ = add_shearer(3, "Ana", tomorrow)
    (carried, (signed, gang)) = simulate(
      only: [],
      () => tasks.all(
        () => carry_over("2027-03-01", tomorrow),
        () => (sign_off(tomorrow), gang_on(tomorrow)),
      ),
    )

    expect signed.status() == 204 and gang_on(tomorrow) == gang
    if carried.status() == 204 {
      expect gang == "Tama on 1, Hine on 2, Ana on 3, O’Neil on 5"
    } else {
      expect is_refused(carried, 409, "signed_off") and gang == "Ana on 3"
    }
  })
}
