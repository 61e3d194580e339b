// The status, code and words of each refusal. When each is given is tested under its own subject.
import server/scenarios { Reply }
import ./helpers/requests {
  add_shearer, carry_over, count_out, get_day_sheet, get_pay, recount, remove_shearer, reopen,
  sign_off, today, tomorrow,
}
import ./helpers/sample_days { count_tama_and_hine, sign_off_tama }
import ./helpers/server { with_server }

with scenarios

fn said(reply: Reply) -> Text {
  "{reply.status()} {reply.text_at("error")}: {reply.text_at("message")}"
}

test "a refused entry is told why" {
  with_server(() => {
    expect said(sign_off()) == "404 no_shearers: That day has no shearers."

    count_tama_and_hine()
    expect said(add_shearer(1, "Wi")) == "409 stand_taken: That stand already has a shearer."
    expect said(add_shearer(3, "Tama"))
      == "409 name_taken: That shearer is already on another stand."
    expect said(count_out(3, 1, 50)) == "404 empty_stand: That stand has no shearer."
    expect said(count_out(1, 1, 50))
      == "409 already_counted: That run has already been counted out. Enter a recount to change it."
    expect said(recount(1, 2, 50)) == "409 not_counted: That run hasn't been counted out."
    expect said(recount(1, 1, 51, replaces: 49))
      == "409 count_changed: That run's latest count isn't the one that this recount replaces."
    expect said(remove_shearer(1)) == "409 has_sheep: That shearer has sheep to his name."
    expect said(sign_off()) == "409 rate_missing: There are sheep but no rate in run 1."
    expect said(reopen()) == "409 not_signed_off: That day isn't signed off."
    expect said(carry_over("2027-03-01", today))
      == "400 bad_request: A day can't be carried over to itself."

    sign_off_tama(50, tomorrow)
    expect said(add_shearer(2, "Wi", tomorrow))
      == "409 signed_off: That day is signed off. Reopen it to make a correction."
  })
}

test "a refused download is told why" {
  with_server(() => {
    expect said(get_day_sheet()) == "404 no_shearers: That day has no shearers."
    expect said(get_pay("2027-03-01", "2027-03-02"))
      == "404 no_shearers: Those days have no shearers."
    expect said(get_pay("2027-03-02", "2027-03-01"))
      == "400 bad_request: The range has to be 1 to 31 dates, with the earlier first."

    _ = add_shearer(1, "Tama")
    expect said(get_pay("2027-03-01", "2027-03-02"))
      == "409 not_signed_off: 2027-03-01 isn't signed off."
  })
}
