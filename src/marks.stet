// Chooses the round times that are labeled along the axis.
import time
import ./axis { Axis }
import ./canvas { text_width }
import ./times { CalendarTime, second }

const minute = 60 * second
const hour = 60 * minute
const day = 24 * hour

// The fewest pixels between two labels.
const label_gap = 24

// `label` has one line or two: the time of day, and then the date wherever that changes.
pub data Mark { column: Int, label: List<Text> }

// The times that may lie between two marks, from shortest to longest.
const spacings: List<i128> = round_multiples(1, powers: 9)
  + multiples(second, [1, 2, 5, 10, 15, 30])
  + multiples(minute, [1, 2, 5, 10, 15, 30])
  + multiples(hour, [1, 2, 3, 6, 12])
  + round_multiples(day, powers: 7)

fn multiples(unit: i128, counts: [Int]) -> List<i128> { counts.map(count => unit * count) }

// 1, 2, 5, 10, 20, 50 and so on times the unit.
fn round_multiples(unit: i128, powers: Int) -> List<i128> {
  var all = List<i128>()
  for power in 0..powers { all.append(multiples(unit * 10.pow(power), [1, 2, 5])) }
  all
}

// Returns as many marks as there's room to label, in UTC, from left to right.
pub fn along(axis: Axis) -> List<Mark> {
  spacing = spacings.first_where(each => has_room(axis, each))
    else panic("the longest spacing suits any axis")

  var marks = List<Mark>(), last_date = ""
  var next = axis.start + (-axis.start).floor_mod(spacing)
  while next < axis.end() {
    // The axis may stick out past the years 0 to 9999, where there's no date to write.
    if CalendarTime.of(next) is some(at) {
      var label = List<Text>()
      if spacing < day { label.push(time_of_day(at, spacing)) }
      if date(at) != last_date { label.push(date(at)) }
      marks.push(Mark { column: axis.column_of(at), label })
      last_date = date(at)
    }

    next += spacing
  }

  marks
}

fn has_room(axis: Axis, spacing: i128) -> Bool {
  widest_line = max(text_width(time_of_day(0, spacing)), text_width(date(0)))
  spacing / axis.step >= widest_line + label_gap
}

// Writes a time in full, with no zeros at the end of its fraction.
pub fn date_and_time(at: CalendarTime) -> Text {
  var precision = second
  while at % precision != 0 { precision /= 10 }

  "{date(at)} {time_of_day(at, precision)}"
}

fn date(at: CalendarTime) -> Text { "{time.Date.from_day_number(Int(at.floor_div(day)))}" }

// Writes just enough digits to tell marks that are `spacing` apart from each other.
fn time_of_day(at: CalendarTime, spacing: i128) -> Text {
  since_midnight = Int(at.floor_mod(day))
  var text = "{(since_midnight / hour).zero_pad(2)}:{(since_midnight % hour / minute).zero_pad(2)}"
  if spacing < minute {
    text.add(":{(since_midnight % minute / second).zero_pad(2)}")
  }

  if spacing < second { text.add(".") }

  var place = second
  while spacing < place {
    place /= 10
    text.add_int(since_midnight / place % 10)
  }

  text
}
