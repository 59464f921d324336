fn at(text: Str) -> Moment { time.parse(text) else panic("that isn't a time") }

test "a week runs from Monday to Sunday" {
  expect "{monday_of(week_of(at("2027-03-01T00:00:00Z")))}" == "2027-03-01"
  expect "{monday_of(week_of(at("2027-03-07T23:59:59Z")))}" == "2027-03-01"
  expect "{monday_of(week_of(at("2027-01-01T12:00:00Z")))}" == "2026-12-28"
}
