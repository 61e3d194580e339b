test "a date in a refusal is spelled as it is anywhere else" (date: time.Date) {
  expect "{spelled(date)}" == "{date}"
}

expect dollars(0) == "0.00" and dollars(5) == "0.05" and dollars(123_550) == "1235.50"
