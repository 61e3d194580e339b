test "a date in a refusal is spelled as it is anywhere else" (date: time.Date) {
  expect "{spelled(date)}" == "{date}"
}
