// Entries that are made while something fails. Each scene runs many times, with a different fault:
// a crash, a power loss, a full disk or a failed sync, at each write and sync in turn.
import tasks
import server/scenarios
import ./helpers/requests {
  add_shearer, carry_over, count_out, gang_on, get_board, get_rates, is_refused, pay_rows, recount,
  sign_off, summary, todays_reads, tomorrow, under_key,
}
import ./helpers/sample_days { count_fifty_dollars, sign_off_gang }
import ./helpers/server { with_server }

with scenarios

test "whatever fails, a confirmed count is kept and a retry doesn't add to it" {
  with_server(() => {
    _ = add_shearer(1, "Tama")
    _ = count_out(1, 1, 50)
    recounting = under_key("recount")
    counting = under_key("count")
    (recounted, counted) = simulate(
      () => tasks.all(
        () => recount(1, 1, 52, client: recounting),
        () => count_out(1, 2, 10, client: counting),
      )
    )

    runs = get_board().json_at("places.0.runs")
    if recounted.end is :status(204) { expect runs.contains(`{"run":1,"count":52}`) }
    if counted.end is :status(204) { expect runs.contains(`{"run":2,"count":10}`) }

    expect recount(1, 1, 52, client: recounting).status() == 204
    expect count_out(1, 2, 10, client: counting).status() == 204
    expect summary(get_board()) == "1 Tama 62"
  })
}

// Which of the numbers 50 to 54 a recount names.
type Disputed = Int where 50 <= it <= 54

// The run starts at 50, and recount i is to 51 + i, so no number comes twice. The saved recounts
// then have to make one chain, in which each replaced the count that the one before it left.
test "however recounts race, fail and are retried, each replaces only the count that it names" (
  named: [Disputed; 4],
) {
  set_time_limit(5m)
  with_server(() => {
    _ = add_shearer(1, "Tama")
    _ = count_out(1, 1, 50)
    clients = List.filled_by(4, i => under_key("to-{51 + i}"))
    first_tries =
      simulate(() => tasks.map_index(4, i => recount(1, 1, 51 + i, named[i], client: clients[i])))

    var saved = Map<Int, Int>()
    for i, first_try in first_tries {
      retry = recount(1, 1, 51 + i, named[i], client: clients[i])
      if first_try.end is :status(204) or retry.status() == 204 {
        expect retry.status() == 204 and not saved.has(named[i])
        saved[named[i]] = 51 + i
      } else {
        expect is_refused(retry, 409, "count_changed")
      }
    }

    expect saved.has(50) == named.has(50)
    var latest = 50
    while saved.swap_remove(latest) is some(next) { latest = next }
    expect saved.is_empty()
    expect get_board().int_at("places.0.tally") == latest
  })
}

test "whatever fails, a confirmed sign-off is kept, is numbered once and lets no count in after" {
  with_server(() => {
    count_fifty_dollars()
    signing = under_key("sign-off")
    recounting = under_key("recount")
    (signed, recounted) = simulate(
      () => tasks.all(() => sign_off(client: signing), () => recount(1, 1, 51, client: recounting))
    )

    if signed.end is :status(204) { expect get_rates().json_at("signed_off") == "true" }
    expect sign_off(client: signing).status() == 204

    retry = recount(1, 1, 51, client: recounting)
    if recounted.end is :status(204) or retry.status() == 204 {
      expect retry.status() == 204
      expect pay_rows("2027-03-01", "2027-03-01")
        == ["Tama,2027-03-01,1,ewes,100.00,51,51.00,51.00"]
    } else {
      expect is_refused(retry, 409, "signed_off")
      expect pay_rows("2027-03-01", "2027-03-01")
        == ["Tama,2027-03-01,1,ewes,100.00,50,50.00,50.00"]
    }
  })
}

test "whatever fails, a gang is carried over whole or not at all, and is kept once confirmed" {
  with_server(() => {
    sign_off_gang()
    before = todays_reads()
    keyed = under_key("carry")
    carried = simulate(() => carry_over("2027-03-01", tomorrow, keyed))

    whole = "Tama on 1, Hine on 2, O’Neil on 5"
    expect gang_on(tomorrow) == whole
      or (gang_on(tomorrow) == "" and carried.end is not :status(204))
    expect carry_over("2027-03-01", tomorrow, keyed).status() == 204
    expect gang_on(tomorrow) == whole and todays_reads() == before
  })
}
