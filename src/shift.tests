import ./times { second }

fn read_one(seconds: Str) -> Shift { read_all(["db={seconds}"])["db"] }

test "seconds are read exactly, with or without a sign" {
  expect read_one(each("2", "+2", "2.0", "2.000000000", "0000000000000000000000002")) == 2 * second
  expect read_one("+0.25") == 250_000_000
  expect read_one("-1.5") == -1_500_000_000
  expect read_one("-0.000000001") == -1
  expect read_one("86399.999999999") == 86_399_999_999_999
  expect read_one(each("0", "-0", "+0.0")) == 0
}

test "a shift is at most a day either way" {
  expect read_one("86400") == 86_400 * second
  expect read_one("-86400.000000000") == -86_400 * second
  size = each("86400.000000001", "86401", "9223372036.854775808", "99999999999999999999999")
  expect read_one("{each("", "+", "-")}{size}") fails :too_large
}

test "seconds that are written any other way are refused" {
  for seconds in ["", "+", "-", ".", ".5", "-.5", "2.", "1.2.3", "1.-2", "+-2", "-+2", "--2"] {
    expect read_one(seconds) fails :unreadable
  }

  for seconds in [
    "2s", "1e3", "1,5", "1_000", "0x10", "inf", " 2", "2 ", "−2", "２", "1.0000000000",
  ] {
    expect read_one(seconds) fails :unreadable
  }
}

test "the name is what comes before the last =, without the spaces around it" {
  expect read_all([" zone=eu\u{a0}=0.000000001", "db=0", "Db=-0.000000002"])
    == Map.of_pairs([("zone=eu", 1), ("db", 0), ("Db", -2)])
  expect read_all([each("", "db", "2", "=2", " =2", "db=2=")]) fails :unreadable
}

test "a second shift for a service is refused, even if it's the same or zero" {
  expect read_all(["db={each(0, 1)}", "api=1", " db ={each(0, 1)}"]) fails :repeated("db")
}

test "a shift is written with a sign, and no needless zeros" {
  written = each("+2", "-1.5", "+0.25", "+100", "-10.01", "-0.000000001", "+86400")
  expect text(read_one(written)) == written
}

test "any shift reads back as itself" (shift: Shift) { expect read_one(text(shift)) == shift }
