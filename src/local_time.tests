fn reprinted(text: Str) -> Text? { "{try LocalTime.read(text)}" }

test "a time is a date, with or without a time of day" {
  expect reprinted("2026-12-01 06:30") == "2026-12-01 06:30"
  expect reprinted("2026-12-01T06:30:09") == "2026-12-01 06:30:09"
  expect reprinted("2026-12-01") == "2026-12-01 00:00"
  expect reprinted("0001-01-01 00:01") == "0001-01-01 00:01"
  expect reprinted("9999-12-31 23:59:59") == "9999-12-31 23:59:59"
}

test "anything else is refused, including a time zone" {
  text = each("", "01/12/2026", "2026-02-30", "2026-12-01 24:00", "2026-12-01T06:30:00Z")
  expect LocalTime.read(text) is none
}
