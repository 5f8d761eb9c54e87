fn date(text: Str) -> Date { Date.parse(text) else panic("it's a valid date") }

const friday = date("2026-12-18")
const monday = date("2026-12-21")

test "a folder names a day in either form" (day: Date) {
  above = each("", "/filed", "/1999/01/02", "/1999-01-02")
  expect named_by("{above}/{day}") == day
  expect named_by("{above}/{day}".replace("-", "/")) == day
}

test "nothing else names a day" {
  path = each(
    "/",
    "/north",
    "/12/18",
    "/2026-12/18",
    "/2026/12-18",
    "/filed/2026-12/18",
    "/filed/2026/12-18",
    "/filed/2026/12/8",
    "/filed/26/12/18",
    "/filed/12026/12/18",
    "/filed/2026/02/29",
    "/filed/2026-02-29",
    "/filed/20261218",
    "/filed/old-2026-12-18",
    "/filed/2026-12-18_north",
    "/filed/2026-12-18/north",
    "/filed/2026/12/18/north",
  )
  expect named_by(path) is none
}

expect of_batch("/north", :given(friday), monday) == friday
expect of_batch("/2026/12/18", :given(friday), monday) == friday
expect of_batch("/2026/12/18", :given(monday), monday) fails DayError.names_another(friday, monday)
expect of_batch("/9999-12-31", none, monday) is none
expect of_batch("/2026/12/18", :folder, monday) == friday
expect of_batch("/north", :folder, monday) fails DayError.names_none

test "a day can be any time up to tomorrow" {
  (today, tomorrow, next) = each(
    ("2026-12-18", "2026-12-19", "2026-12-20"),
    ("2026-12-31", "2027-01-01", "2027-01-02"),
    ("2028-02-28", "2028-02-29", "2028-03-01"),
  )
  for day in ["0000-01-01", "1968-02-29", today, tomorrow] {
    expect of_batch("/north", :given(date(day)), date(today)) == date(day)
    expect of_batch("/{day}", :folder, date(today)) == date(day)
  }

  for day in [next, "9999-12-31"] {
    expect of_batch("/north", :given(date(day)), date(today)) fails DayError.too_late(date(day))
    expect of_batch("/{day}", :folder, date(today)) fails DayError.too_late(date(day))
  }
}

expect receipt_folder_name("/filed/2026/12/18", none) == "18"
expect receipt_folder_name("/filed/2026/12/18", friday) == "2026-12-18"
expect receipt_folder_name("/filed/2026-12-18", friday) == "2026-12-18"
expect receipt_folder_name("/filed/2026-12-18/north", friday) == "2026-12-18_north"
