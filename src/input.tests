import server/scenarios { read_file_bytes, run_command, write_file }
import ./command {
  api_row, counted, header, log_of, picture_from, refusal, two_api_rows, web_row, with_tool,
}
import ./times { seconds }

const one = "1970-01-01T00:00:01Z"
const two = "1970-01-01T00:00:02Z"

fn read(bytes: [u8]) -> Timeline {
  var timeline = Timeline.new()
  read_into(edit timeline, bytes)
  timeline
}

// Rows and names

test "each row is an event, even one that repeats another" {
  timeline = read("{header}web,{two},{two}\napi,{one},{two}\nweb,{two},{two}")
  expect timeline.lanes.keys() == ["web", "api"]
  expect timeline.lanes["web"] == [seconds(2, 2), seconds(2, 2)]
  expect timeline.lanes["api"] == [seconds(1, 2)]
}

test "several files are read as one, in the order they're given" with scenarios {
  with_tool(() => {
    web_first = picture_from("web.csv api.csv")
    expect web_first == picture_from("", input: header + web_row + api_row)
    expect web_first != picture_from("api.csv web.csv")
  })
}

test "two quotes that pair up across rows make one cell, and so one event" with scenarios {
  log = "service,earliest,latest,message\n"
    + "api,2027-01-07T14:03:00Z,2027-01-07T14:03:00Z,\"connection reset by\n"
    + "db,2027-01-07T14:03:01Z,2027-01-07T14:03:01Z,failover\n"
    + "api,2027-01-07T14:03:02Z,2027-01-07T14:03:02Z,by peer\"\n"
  with_tool(() => {
    expect run_command("--counts", input: log) == counted(["api,1,1,1,0.00,1.00,0.00"])
  })
}

test "names that differ by more than the spaces around them are different services" {
  names = ["web", "Web", "WEB", "web 1", "web  1", "web-1", "web_1", "café", "cafe\u{301}", "cafe"]
  rows = names.map(name => "{name},{one},{two}\n\u{a0}{name}\t ,{two},{two}\n")
  timeline = read(header + rows.join(""))
  expect timeline.lanes.keys() == names.map(name => "{name}")
  for _, events in timeline.lanes { expect events == [seconds(1, 2), seconds(2, 2)] }
}

test "--lane names a service by the same rule as a row" with scenarios {
  with_tool(() => {
    expect picture_from("--lane ' web ' web.csv") == picture_from("web.csv")

    // Either name adds a blank lane.
    expect picture_from("--lane Web web.csv").size == picture_from("--lane api web.csv").size
  })
}

// Headers and columns

test "a spreadsheet's export is read by the names of its columns" {
  timeline =
    read("\u{feff}Latest, Note, SERVICE, Earliest\r\n\r\n{two} ,\"a,\nb\", web , {one}\r\n")
  expect timeline.lanes.keys() == ["web"]
  expect timeline.lanes["web"] == [seconds(1, 2)]
}

test "an export's times are read to the nanosecond, with any form of offset" with scenarios {
  log = "\u{feff}Note, LATEST,Service,note,earliest\r\n"
    + "x,2027-01-07T19:33:10+0530, web ,y,2027-01-07T19:03:10+05\r\n"
    + "\"a,b\",2027-01-07T14:03:10.0000000009Z,Web,,2027-01-07T14:03:10Z\r\n"
    + ",2027-01-07T14:03:15Z,db,,2027-01-07T14:03:05Z\r\n"
  with_tool(() => {
    expect run_command("--counts --from 2027-01-07T14:03:10Z --to 2027-01-07T14:03:10Z", input: log)
      == counted([
        "web,1,1,1,0.00,1.00,0.00", "Web,1,1,1,0.00,1.00,0.00", "db,1,0,1,0.50,0.00,0.50",
      ])
  })
}

test "two other columns may have the same name" {
  timeline = read("service,earliest,latest,ID,id\nweb,{one},{two},7,8")
  expect timeline.lanes["web"] == [seconds(1, 2)]
}

// Another column, and where it goes among those that are there already.
data OtherColumn { place: u8, name: Text, cell: Text, is_repeated: Bool }
type OtherColumns = List<OtherColumn> where it.size <= 4

test "other columns change nothing, whatever they're named and wherever they are" (
  others: OtherColumns,
) {
  var names: List<Text> = ["service", "earliest", "latest"], cells: List<Text> = ["web", one, two]
  for other in others {
    if Column.from_name(other.name.trim().lower_ascii()) is not none { continue }

    for _ in 0..if other.is_repeated { 2 } else { 1 } {
      place = Int(other.place) % (names.size + 1)
      names.insert(place, other.name)
      cells.insert(place, other.cell)
    }
  }

  var file = csv.Writer.for_programs(',')
  file.write_row(names)
  file.write_row(cells)
  timeline = read(file.take_text())
  expect timeline.lanes.keys() == ["web"] and timeline.lanes["web"] == [seconds(1, 2)]
}

test "a column that's used can't be repeated" {
  name = each("service", " Earliest", "LATEST")
  expect read("\nservice,earliest,latest,{name}\nweb,{one},{two},{two}") fails Mistake {
    line: 2,
    problem: :bad_csv(:duplicate_column),
  }
}

test "a row needs a cell for each column, even one that's ignored" {
  extra_cells = each("", ",a,b")
  expect read("service,earliest,latest,note\nweb,{one},{two}{extra_cells}") fails Mistake {
    line: 2,
    problem: :bad_csv(:wrong_cell_count),
  }
}

expect read(header).lanes.is_empty()
expect read(each("", "\n")) fails Mistake { line: 1, problem: :no_header }

test "a header with no rows is a quiet service" with scenarios {
  with_tool(() => {
    write_file("api.csv", log_of(two_api_rows))
    write_file("db.csv", "service,earliest,latest")
    expect run_command("--counts --lane db api.csv db.csv")
      == counted(["db,0,0,0,0.00,0.00,0.00", "api,2,2,2,0.00,2.00,0.00"])
  })
}

const no_header = "line 1: there's no header, or any other text"

test "an empty export is refused, even beside a good log" with scenarios {
  with_tool(() => {
    write_file("api.csv", log_of(two_api_rows))
    write_file("db.csv", "")
    write_file("queue.csv", "\u{feff}\r\n \n")
    expect run_command("--counts --lane db api.csv db.csv") == refusal(1, "db.csv, {no_header}")
    expect run_command("--counts queue.csv api.csv") == refusal(1, "queue.csv, {no_header}")
  })
}

test "any input with no header is named, and gives no picture or counts" with scenarios {
  contents = each("", "\n", " \t\r\n", "\r", "\u{feff}", "\u{feff}\u{a0}\n\u{feff}")
  output = each("", "--counts", "--out out.ppm")
  with_tool(() => {
    write_file("db.csv", contents)
    for files in ["db.csv", "db.csv web.csv", "web.csv db.csv api.csv"] {
      expect run_command("{output} {files}") == refusal(1, "db.csv, {no_header}")
    }

    expect run_command(output, input: contents) == refusal(1, "standard input, {no_header}")
    expect read_file_bytes("out.ppm") is none
  })
}

// Mistakes

test "each mistake is reported with its line" {
  good = "{header}web,{one},{two}\n"
  expect read("service,latest\n") fails Mistake { line: 1, problem: :missing_column(:earliest) }
  expect read("\n\nweb,{one},{two}") fails Mistake { line: 3, problem: :missing_column(:service) }
  expect read("{good} ,{one},{two}") fails Mistake { line: 3, problem: :blank_service }
  expect read("{good}web,noon,{two}") fails Mistake { line: 3, problem: :bad_time(:earliest) }
  expect read("{good}\nweb,{one},") fails Mistake { line: 4, problem: :bad_time(:latest) }
  expect read("{good}web,{two},{one}") fails Mistake { line: 3, problem: :backward }
  expect read("{good}web,{one}") fails Mistake { line: 3, problem: :bad_csv(:wrong_cell_count) }
  expect read(concat([good, [0xff], "\n"])) fails Mistake { line: 3, problem: :not_utf8 }
}

test "a damaged row is read or refused, and never skipped" (position: u16, new_byte: u8) {
  var row = copy "web,{one},{two}".bytes
  row[Int(position) % row.size] = new_byte
  timeline = read(concat([header, row])) catch mistake {
    expect mistake.line == 2
    return
  }

  expect timeline.lanes.values().sum(events => events.size) == 1
}

test "input that can't be drawn gives a message, and no picture" with scenarios {
  with_tool(() => {
    expect run_command("api.csv bad.csv") == refusal(1, "bad.csv, line 3: earliest is after latest")
    expect run_command("", input: header + "web,now,now")
      == refusal(1, "standard input, line 2: earliest isn't a time such as 2027-01-07T14:03:20.5Z")
    expect run_command("", input: header) == refusal(1, "there are no events to draw")
    expect run_command("web.csv x") == refusal(2, "\"x\": no such file or folder")
  })
}

test "a wrong row in any file stops the picture, and the message says what's wrong" with scenarios {
  (contents, problem) = each(
    (concat(["service,latest\n"]), "line 1: the header has no column named earliest"),
    (concat([header, web_row, web_row.trim_prefix("web")]), "line 3: the service has no name"),
    (concat([header, "\"", web_row, api_row]), "line 2: a quote isn't closed"),
    (concat([header, [0xff], web_row]), "line 2: the text isn't UTF-8"),
  )

  files = each("odd.csv web.csv api.csv", "web.csv odd.csv api.csv", "web.csv api.csv odd.csv")
  with_tool(() => {
    write_file("odd.csv", contents)
    expect run_command(files) == refusal(1, "odd.csv, {problem}")
  })
}

test "a last time with no offset stops the counts" with scenarios {
  with_tool(() => {
    write_file("api.csv", log_of(["api,2027-01-07T14:03:00Z,2027-01-07T14:03:05Z"]))
    write_file("db.csv", log_of([
      "db,2027-01-07T14:03:01Z,2027-01-07T14:03:02Z",
      "db,2027-01-07T14:03:03Z,2027-01-07T14:03:04",
    ]))

    expect run_command("--counts api.csv db.csv")
      == refusal(1, "db.csv, line 3: latest isn't a time such as 2027-01-07T14:03:20.5Z")
  })
}

// Leap seconds

test "a vague event that begins in a leap second is read, and isn't exact" {
  (earliest, latest) = each(("60", "00"), ("60.5", "00.2"))
  row = "web,2016-12-31T23:59:{earliest}Z,2017-01-01T00:00:{latest}Z"
  expect not read(header + row).lanes["web"][0].is_exact()
}

test "an event that ends in a leap second can't begin after it" {
  expect read("{header}web,2017-01-01T00:00:00.2Z,2016-12-31T23:59:60.5Z") fails Mistake {
    line: 2,
    problem: :backward,
  }
}

test "a leap second before the year 0 is refused, as other times then are" {
  earliest = each("0000-01-01T05:29:59+05:30", "0000-01-01T05:29:60+05:30")
  expect read("{header}web,{earliest},{one}") fails Mistake {
    line: 2,
    problem: :bad_time(:earliest),
  }
}

// The five seconds around a leap second, as they're written in UTC and in another zone.
const seconds_in_utc = [
  "2016-12-31T23:59:58",
  "2016-12-31T23:59:59",
  "2016-12-31T23:59:60",
  "2017-01-01T00:00:00",
  "2017-01-01T00:00:01",
]

const seconds_in_india = [
  "2017-01-01 05:29:58",
  "2017-01-01 05:29:59",
  "2017-01-01 05:29:60",
  "2017-01-01 05:30:00",
  "2017-01-01 05:30:01",
]

// `elapsed` is the milliseconds that have really passed since the first of those began.
fn near_leap(elapsed: Int, is_utc: Bool) -> Text {
  (whole, zone) = if is_utc { (seconds_in_utc, "Z") } else { (seconds_in_india, "+05:30") }
  "{whole[elapsed / 1000]}.{(elapsed % 1000).zero_pad(3)}{zone}"
}

test "around a leap second, an event keeps its direction, its length and its other times" {
  (from, to) = (each(0..5) * 1000 + each(0, 600, 999), each(0..5) * 1000 + each(0, 600, 999))
  text = "{header}web,{near_leap(from, each(true, false))},{near_leap(to, each(true, false))}"
  if from > to {
    expect read(text) fails Mistake { line: 2, problem: :backward }
    return
  }

  event = read(text).lanes["web"][0]
  first_second: i128 = 1_483_228_798 * times.second
  for (elapsed, at) in [(from, event.earliest), (to, event.latest)] {
    // The axis leaves the leap second out, so a time in it may be in the second on either side.
    left_out = first_second + elapsed * times.millisecond - at
    expect (elapsed < 3000 and left_out == 0) or (elapsed >= 2000 and left_out == times.second)
  }

  has_whole_leap_second = from < 2000 and to >= 3000
  length = to - from - if has_whole_leap_second { 1000 } else { 0 }
  expect event.latest - event.earliest == length * times.millisecond
}
