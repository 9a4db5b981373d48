import server/scenarios { run_command, write_file }
import ./command { counted, counts_header, expect_counts, header, with_tool }
import ./times { milliseconds }

test "--counts gives a row for each lane, and with no window everything is inside" with scenarios {
  with_tool(() => {
    write_file(
      "a.csv",
      header
        + "\"web, \"\"eu\"\"\",2027-01-07T14:03:00Z,2027-01-07T14:03:09Z\n"
        + "café,2027-01-07T14:03:05Z,2027-01-07T14:03:05Z\n",
    )
    write_file(
      "b.csv",
      header
        + "db,2027-01-07T14:02:00Z,2027-01-07T14:04:00Z\n"
        + "café,2027-01-07T14:03:05Z,2027-01-07T14:03:05Z\n",
    )
    expect run_command("--counts --lane quiet --lane db a.csv b.csv") == counted([
      "quiet,0,0,0,0.00,0.00,0.00",
      "db,1,1,1,0.00,1.00,0.00",
      "\"web, \"\"eu\"\"\",1,1,1,0.00,1.00,0.00",
      "café,2,2,2,0.00,2.00,0.00",
    ])
  })
}

expect figure(0) == "0.00"
expect figure(4_999_999) == "0.00"
expect figure(5_000_000) == "0.01"
expect figure(125_000_000) == "0.13"
expect figure(1_234_995_000_000) == "1235.00"

fn csv_of(service: Str, events: [Interval], window: Interval) -> Text {
  var timeline = Timeline.new()
  for event in events { timeline.add(service, event) }
  to_csv(timeline, window)
}

test "a figure that's exactly halfway goes up, even for a short event" {
  // These have 0.425, 0.15 and 0.425 of the event.
  scale = each(1, 50, 1_000_000)
  expect csv_of("web", [milliseconds(0, 20 * scale)], milliseconds(9 * scale, 11 * scale))
    == "{counts_header}web,1,0,1,0.43,0.15,0.43\n"
}

test "two half units make a whole one, so a figure that's halfway still goes up" {
  // These have 0.1318359375 and 0.9931640625 after the window.
  events = [milliseconds(3, 7), milliseconds(5, 17)]
  expect csv_of("web", events, milliseconds(0, 6)) == "{counts_header}web,2,0,2,0.00,0.88,1.13\n"
}

test "ink is summed before it's rounded" {
  // Each event has 0.0015 inside.
  events = List.filled(10, milliseconds(0, 1000))
  expect csv_of("web", events, milliseconds(500, 501))
    == "{counts_header}web,10,0,10,5.00,0.02,4.99\n"
}

test "each figure is rounded by itself, so together they may miss by 0.01" with scenarios {
  options = "--from 2027-01-07T14:03:09Z --to 2027-01-07T14:03:11Z"
  rows = ["web,2027-01-07T14:03:00Z,2027-01-07T14:03:20Z"]
  expect_counts(options, rows, ["web,1,0,1,0.43,0.15,0.43"])
}

fn expect_written_plainly(name: Str) {
  is_quoted = name.has(',') or name.has('"') or name.has('\n') or name.has('\r')
  written = if is_quoted { "\"{name.replace("\"", "\"\"")}\"" } else { "{name}" }
  expect csv_of(name, [milliseconds(0, 0)], milliseconds(0, 0))
    == "{counts_header}{written},1,1,1,0.00,1.00,0.00\n"
}

test "a name is quoted only if it holds a comma, a quote or a line break" {
  for name in ["a,b", "a\"b", "a\nb", "a\rb", "a\r\nb"] { expect_written_plainly(name) }
  for name in ["a b", "a\tb", "a;b", "=a", "\\.", "\u{feff}a"] { expect_written_plainly(name) }
}

test "any name is written as it was read" (name: Text) { expect_written_plainly(name) }
