const nine_o_clock = Moment.from_seconds(1_799_226_000)  // on 2027-01-06

test "a time is read with or without its milliseconds" {
  expect When.read("2027-01-06 09:00:02")?.at == nine_o_clock + 2s
  expect When.read("2027-01-06 09:00:02.000")?.at == nine_o_clock + 2s
  expect When.read("2027-01-06 09:00:04.001")?.at == nine_o_clock + 4001ms
  expect When.read("1969-12-31 23:59:59.999")?.at == Moment.from_ms(-1)
  expect When.read(each("2028-02-29 00:00:00", "0000-01-01 00:00:00", "9999-12-31 23:59:59.999"))
    is not none
}

test "a time that `outages` writes is read back" (seconds: u32, ms: u16) {
  at = Moment.from_ms(1000 * Int(seconds) + ms)
  expect When.read(moment_text(at))?.at == at
}

test "a time of day in any other form, or that doesn't exist, isn't read" {
  for clock in [
    "", "09:00", "9:00:02", " 09:00:02", "09:00:02 ", "09:00:02Z", "09:00:02+00:00", "09:00:02.",
    "09:00:02.5", "09:00:02.00", "09:00:02.0000", "09:00:02,000", "09:00:02.+12", "09:00:0é",
    "24:00:00", "09:60:00", "23:59:60",
  ] {
    expect When.read("2027-01-06 {clock}") is none
  }
}

test "a day in any other form, or that doesn't exist, isn't read" {
  for day in [
    "", "2027-1-6", "27-01-06", "+2027-01-06", "02027-01-06", "2027/01/06", "2027-02-29",
    "2100-02-29", "2027-04-31", "2027-13-01", "2027-01-00",
  ] {
    expect When.read("{day} 09:00:02") is none
  }

  expect When.read(each("", "09:00:02", "2027-01-06", "2027-01-06T09:00:02")) is none
}

test "a period covers its start but not its end, to the microsecond" {
  (from, until) = (When { at: nine_o_clock }, When { at: nine_o_clock + 1ms })
  times = [-1us, 0us, 999us, 1ms].map(offset => nine_o_clock + offset)
  expect times.map(at => Period { from, until }.covers(at)) == [false, true, true, false]
  expect times.map(at => Period { from, until: none }.covers(at)) == [false, true, true, true]
  expect times.map(at => Period { from: none, until }.covers(at)) == [true, true, true, false]
  expect times.all(at => whole_run.covers(at))
}
