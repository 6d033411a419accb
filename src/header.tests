test "a time is shown in UTC, with any fraction, in any year" {
  (seconds, nanos, shown) = each(
    (0, 0, "1970-01-01 00:00:00"),
    (1_612_137_600, 0, "2021-02-01 00:00:00"),
    (1_582_979_696, 500_000_000, "2020-02-29 12:34:56.5"),
    (-1, 1, "1969-12-31 23:59:59.000000001"),
    (253_402_300_800, 0, "10000-01-01 00:00:00"),
    (Int.max_value(), 0, "292277026596-12-04 15:30:07"),
    (Int.min_value(), 0, "-292277022657-01-27 08:29:52"),
  )
  expect Time.utc(FileTime.from_seconds(seconds, nanos)).describe() == shown
}

test "a zip's time is shown as stored, even if there's no such time" {
  expect Time.zip(0x505d, 0x645c).describe() == "2020-02-29 12:34:56"
  expect Time.zip(0, 0).describe() == "1980-00-00 00:00:00"
  expect Time.zip(0xffff, 0xffff).describe() == "2107-15-31 31:63:62"
}
