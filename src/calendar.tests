fn week_of(date: Str) -> Text {
  "{Week.containing(Date.read(date) else panic("a date")) else panic("in range")}"
}

test "a week runs from Monday to Sunday" {
  expect week_of("2027-02-28") == "2027-W08"
  expect week_of("2027-03-01") == "2027-W09"
  expect week_of("2027-03-07") == "2027-W09"
  expect week_of("2027-03-08") == "2027-W10"
}

test "a week at the turn of the year belongs to the year of its Thursday" {
  expect week_of("2027-01-03") == "2026-W53"
  expect week_of("2029-12-31") == "2030-W01"
  expect Week.read("2026-W52")?.plus(2) == Week.read("2027-W01")
  expect Week.read("2027-W52")?.plus(1) == Week.read("2028-W01")
}

test "only a real week, in its usual spelling, is read" {
  text = each(
    "",
    "2027",
    "2027-W",
    "2027-W00",
    "2027-W53",
    "2027-W9",
    "2027-w09",
    "+2027-W09",
    "2027-W09 ",
    "2027-03-01",
    "1969-W52",
    "9999-W52",
    "10000-W01",
    "2027-W9223372036854775807",
  )
  expect Week.read(text) is none
}

expect Week { number: 0 }.text() == "1970-W02"
expect Week { number: 418_983 }.text() == "9999-W51"

test "a week reads back, and its text sorts by time" (week: Week, other: Week) {
  expect Week.read(week.text()) == week
  expect (week.text() < other.text()) == (week < other)
  expect other.plus(week.weeks_after(other)) == week
}
