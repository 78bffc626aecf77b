// Times as operators write and read them, such as 2027-01-08T06:00:00Z.
import time

// Rounds down to the second.
pub fn format(moment: Moment) -> Text { time.Timestamp.of(moment.round_down(1s)).text() }

// RFC 3339 has other ways to write a time, which this refuses.
pub fn parse(text: Str) -> Moment? {
  moment = try time.parse(text)
  if format(moment) == text { moment } else { none }
}

expect parse("2027-01-08T06:00:00Z") == Moment.from_seconds(1_799_388_000)
expect format(Moment.from_ms(1_799_388_000_999)) == "2027-01-08T06:00:00Z"

test "any real date and time is read back as it was written" {
  text = each("0000-01-01T00:00:00Z", "2028-02-29T23:59:59Z", "9999-12-31T23:59:59Z")
  expect parse(text).map(format) == text
}

test "another form, or an impossible date or time, is refused" {
  for text in [
    "",
    "2099-01-01",
    "2099-01-01T00:00Z",
    "2099-01-01T00:00:00",
    "2099-01-01t00:00:00Z",
    "2099-01-01T00:00:00z",
    "2099-01-01T00:00:00.000Z",
    "2099-01-01T00:00:00.5Z",
    "2099-01-01T00:00:00+00:00",
    "2099-1-1T00:00:00Z",
    "12099-01-01T00:00:00Z",
    "2099-02-29T00:00:00Z",
    "2100-02-29T00:00:00Z",
    "2099-04-31T00:00:00Z",
    "2099-13-01T00:00:00Z",
    "2099-01-01T24:00:00Z",
    "2099-01-01T00:60:00Z",
    "2098-12-31T23:59:60Z",
  ] {
    expect parse(text) is none
  }
}
