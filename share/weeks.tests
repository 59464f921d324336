fn at(text: Str) -> Moment { time.parse(text) else panic("that isn't a time") }

test "a week runs from Monday to Sunday" {
  expect "{monday_of(week_of(at("2027-03-01T00:00:00Z")))}" == "2027-03-01"
  expect "{monday_of(week_of(at("2027-03-07T23:59:59Z")))}" == "2027-03-01"
  expect "{monday_of(week_of(at("2027-01-01T12:00:00Z")))}" == "2026-12-28"
}

test "closing a week opens the next, unless that's already over" {
  (now, monday) = each(
    ("2027-02-26T09:00:00Z", "2027-03-08"),
    ("2027-03-05T16:00:00Z", "2027-03-08"),
    ("2027-03-11T23:59:59Z", "2027-03-08"),
    ("2027-03-12T00:00:00Z", "2027-03-15"),
    ("2027-06-01T09:00:00Z", "2027-05-31"),
  )
  expect "{monday_of(week_after(week_of(at("2027-03-01T09:00:00Z")), at(now)))}" == monday
}
