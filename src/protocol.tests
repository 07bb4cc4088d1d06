test "a log's entries are read to the millisecond, in any time zone" {
  expect parse_log_line("TX 1970-01-01T01:00:02.5009+01:00 750 BEEF")
    == :sent(Transmission { span: Span { start: 2_500, end: 3_250 }, frame: 0xbeef })
  expect parse_log_line(" RX 1970-01-01T00:00:03Z  k1ann-7 ffffffff") is :heard(reception)
    and ("{reception.sender}", reception.frame, reception.at) == ("K1ANN-7", 0xffff_ffff, 3_000)
}

test "a malformed entry is refused" {
  expect parse_log_line(
    each(
      "",
      "END now",
      "TX 2027-01-02T18:00:00Z 750",
      "TX 2027-01-02T18:00:00Z 0 1f",
      "TX 2027-01-02T18:00:00Z -5 1f",
      "TX 2027-01-02T18:00:00Z 600001 1f",
      "TX 2027-01-02T18:00:00Z 9223372036854775807 1f",
      "TX 9999-12-31T23:59:59Z 2000 1f",
      "TX 1969-12-31T23:59:59Z 750 1f",
      "TX 2027-01-02T18:00:00 750 1f",
      "RX 1969-12-31T23:59:59.999Z K1ANN 1f",
      "RX 2027-01-02T18:00:00Z K1ANN 100000000",
      "RX 2027-01-02T18:00:00Z K1ANN frame",
      "RX 2027-01-02T18:00:00Z K1ANN* 1f",
    )
  ) fails SyntaxError { .. }
}

test "a log needs a span and a clock error" {
  expect parse_command(
    each(
      "LOG 2027-01-02T18:00:00Z 2027-01-02T19:00:00Z",
      "LOG 2027-01-02T18:00:00Z 2027-01-02T18:00:00Z 0",
      "LOG 2027-01-02T18:00:00Z 2027-01-02T19:00:00Z -1",
      "LOG 2027-01-02T18:00:00Z 2027-01-02T19:00:00Z 60001",
    )
  ) fails SyntaxError { .. }
}

test "a steady log's wander is from 0 to its clock error" {
  header = "LOG 2027-01-02T18:00:00Z 2027-01-02T19:00:00Z 5000"
  wander = each(0, 30, 5000)
  expect parse_command("{header} {wander}") is :begin_log(_, 5000, some(it)) and it == wander
  expect parse_command(header) is :begin_log(_, 5000, none)
  for wrong in ["5001", "-1", "0.5", "none", "30 30", "99999999999999999999"] {
    expect parse_command("{header} {wrong}") fails SyntaxError { .. }
  }
}
