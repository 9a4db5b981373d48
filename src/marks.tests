import ./axis { Width }
import ./times { Interval, stamp }

fn labels(earliest: Str, latest: Str) -> List<Text> {
  extent = Interval { earliest: stamp(earliest).time, latest: stamp(latest).time }
  along(Axis.covering(extent, 600)).map(mark => mark.label.join(" "))
}

test "labels are round times, with as many digits as they need" {
  expect labels("2027-01-07T14:00:00Z", "2027-01-07T14:00:30Z")
    == ["14:00:00 2027-01-07", "14:00:10", "14:00:20", "14:00:30"]
  expect labels("2027-01-07T14:00:00.93Z", "2027-01-07T14:00:01.07Z")
    == ["14:00:00.95 2027-01-07", "14:00:01.00", "14:00:01.05"]
  expect labels("2027-01-07T00:00:00Z", "2027-01-10T00:00:00Z")
    == ["2027-01-07", "2027-01-08", "2027-01-09", "2027-01-10"]
}

test "the date is written again when it changes, even before 1970" {
  expect labels("1969-12-31T23:40:00Z", "1970-01-01T00:10:00Z")
    == ["23:40 1969-12-31", "23:50", "00:00 1970-01-01", "00:10"]
}

test "each label reads back as a time in its column, and none overlap" (
  extent: Interval,
  width: Width,
) {
  axis = Axis.covering(extent, width)
  marks = along(axis)
  is_within_calendar =
    CalendarTime.of(axis.start) is not none and CalendarTime.of(axis.end()) is not none
  if is_within_calendar { expect marks.size > 0 }

  var shown_date = "", free_from = Int.min_value()
  for mark in marks {
    if mark.label.first_where(line => line.has('-')) is some(line) { shown_date = line }
    shown_time = mark.label.first_where(line => line.has(':')) else "00:00"
    seconds = if shown_time.size == 5 { ":00" } else { "" }
    at = times.parse("{shown_date}T{shown_time}{seconds}Z")?.time else panic("a label is a time")
    expect axis.column_of(at) == mark.column

    half_width = (mark.label.map(line => text_width(line)).max() else panic("has a line")) / 2
    expect mark.column - half_width > free_from
    free_from = mark.column + half_width
  }
}

expect date_and_time(0) == "1970-01-01 00:00:00"
expect date_and_time(-250 * times.millisecond) == "1969-12-31 23:59:59.75"

test "a time that's written in full reads back as itself" (at: CalendarTime) {
  expect times.parse("{date_and_time(at)}Z")?.time == at
}
