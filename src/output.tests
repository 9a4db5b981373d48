// Where output may go. The scripts in test/ try real links, pipes, devices and terminals.
import file_details
import server/scenarios {
  CommandResult, main_host, read_file, read_file_bytes, run_command, start_command, write_file,
}
import ./command {
  counted, counts_header, header, log_of, picture_from, refusal, two_api_rows, web_row, with_tool,
}

test "a refused run leaves the last picture alone" with scenarios {
  with_tool(() => {
    before = picture_from("web.csv")
    expect run_command("bad.csv -o out.ppm").exit_code == 1
    expect read_file_bytes("out.ppm") == before
  })
}

test "the picture doesn't go over an input, or to a terminal" with scenarios {
  with_tool(() => {
    expect run_command("api.csv web.csv -o ./web.csv") == refusal(2, "--out is one of the inputs")
    expect read_file("web.csv") == header + web_row
    expect run_command("web.csv", has_terminal: true)
      == refusal(2, "use --out, or redirect the picture to a file")
  })
}

test "the counts are saved as a picture is, and never over an input" with scenarios {
  with_tool(() => {
    expect run_command("--counts web.csv -o out.csv") == CommandResult {}
    expect run_command("--counts bad.csv -o out.csv").exit_code == 1
    expect run_command("--counts -l web -o out.csv", input: header)
      == refusal(1, "there are no events to draw")
    expect read_file("out.csv") == "{counts_header}web,1,1,1,0.00,1.00,0.00\n"

    expect run_command("--counts web.csv -o web.csv") == refusal(2, "--out is one of the inputs")
    expect read_file("web.csv") == header + web_row
  })
}

test "an input isn't replaced even if a title hides its header" with scenarios {
  log = "exported on Thursday\n" + log_of(["api,2027-01-07T14:03:00Z,2027-01-07T14:03:05Z"])
  with_tool(() => {
    write_file("titled.csv", log)
    expect run_command("--counts --out titled.csv titled.csv")
      == refusal(2, "--out is one of the inputs")
    expect read_file("titled.csv") == log
  })
}

test "no folder is made for --out" with scenarios {
  log = log_of(["api,2027-01-07T14:03:00Z,2027-01-07T14:03:05Z"])
  missing = "no such file or folder"
  with_tool(() => {
    expect run_command("--counts --out missing/out.csv", input: log)
      == refusal(3, "couldn't write the counts: \"missing/out.csv\": {missing}")
    expect run_command("missing") == refusal(2, "\"missing\": {missing}")
  })
}

test "a reader that goes away ends the tool with 141" with scenarios {
  with_tool(() => {
    process = start_command("web.csv")
    process.close_output()
    expect process.wait_for_exit(1m) == 141
  })
}

// Runs a command whose --out is this file, which has to be refused and left as it was.
fn expect_kept(name: Str, contents: [u8], arguments: Str, input: Str = "") {
  write_file(name, contents)
  expect run_command("--out {name} {arguments}", input: input)
    == refusal(2, "--out is a log, which would be overwritten")
  expect read_file_bytes(name) == copy contents
}

test "--out doesn't replace a log that's piped in" with scenarios {
  log = log_of([
    "api,2027-01-07T14:03:00Z,2027-01-07T14:03:00Z",
    "api,2027-01-07T14:03:10Z,2027-01-07T14:03:16Z",
    "db,2027-01-07T14:03:05Z,2027-01-07T14:03:09Z",
  ])

  with_tool(() => {
    expect_kept("log.csv", log, "--counts", input: log)
    expect run_command("--counts log.csv")
      == counted(["api,2,2,2,0.00,2.00,0.00", "db,1,1,1,0.00,1.00,0.00"])
  })
}

test "--out doesn't replace a log that was meant as an input, even one that's cut" with scenarios {
  log = "\u{feff}Message,LATEST, Service ,earliest\r\n"
    + "slow,2027-01-07T14:03:05Z,api,2027-01-07T14:03:00Z\r\n\"cut sho"
  with_tool(() => {
    write_file("db.csv", log_of(["db,2027-01-07T14:03:05Z,2027-01-07T14:03:09Z"]))
    expect_kept("api.csv", log, "db.csv")
  })
}

// The pieces of a file, which may or may not make a log.
table Lead        | text: Str {
  nothing         | ""
  byte_order_mark | "\u{feff}"
  blank_lines     | "\r\n\n"
  marked_blank    | "\u{feff}\n"
  spaces          | " \n"
  late_mark       | "\n\u{feff}"
  title           | "exported on Thursday\n"
}

table Cell     | text: Str {
  other        | "note"
  empty        | ""
  accented     | "café"
  three_lines  | "\"a,\r\n\n\"\"b\""
  repeated     | "Service"
  stray_quote  | "a\"b"
  stray_return | "a\rb"
}

type Cells = List<(u8, Cell)> where it.size <= 2
data FirstRow { lead: Lead, others: Cells, is_quoted: Bool, lacks_latest: Bool, has_crlf: Bool }

fn FirstRow.text(self) -> Text {
  var cells: List<Str> = [if @is_quoted { "\"service\"" } else { "SERVICE" }, " earliest"]
  if not @lacks_latest { cells.push("Latest") }
  for (place, cell) in @others { cells.insert(Int(place) % (cells.size + 1), cell.text) }
  "{@lead.text}{cells.join(",")}{if @has_crlf { "\r\n" } else { "\n" }}"
}

// What counts as a header is found by giving the first row to the command as an input.
test "--out is refused just if its first row would be an input's header, whatever follows" (
  first: FirstRow,
  rest: List<u8>,
) with scenarios {
  contents = concat([first.text(), rest])
  with_tool(() => {
    write_file("first.csv", first.text())
    if run_command("--counts first.csv web.csv").exit_code == 0 {
      expect_kept("out", contents, "--counts web.csv")
    } else {
      write_file("out", contents)
      expect run_command("--out out --counts web.csv") == CommandResult {}
      expect read_file("out") == "{counts_header}web,1,1,1,0.00,1.00,0.00\n"
    }
  })
}

test "a log at --out is known by a header of any length, even with no line end" with scenarios {
  log = each(
    header.trim(),
    "{"\n".repeat(70_000)}{header}",
    "{"é".repeat(600_000)},{header}",
    "\"{"a line\n".repeat(200_000)}\",{header}",
  )

  with_tool(() => expect_kept("log.csv", log, "web.csv"))
}

test "a log at --out is refused before any input is read" with scenarios {
  with_tool(() => {
    for input in ["bad.csv", "missing.csv"] { expect_kept("log.csv", header, input) }

    // Its standard input is never closed.
    expect start_command("--out log.csv").wait_for_exit(1m) == 2
  })
}

test "--out replaces earlier counts" with scenarios {
  with_tool(() => {
    write_file("counts.csv", "{counts_header}db,1,1,1,0.00,1.00,0.00\n")
    write_file("api.csv", log_of(two_api_rows))
    expect run_command("--counts --out counts.csv api.csv") == CommandResult {}
    expect read_file("counts.csv") == "{counts_header}api,2,2,2,0.00,2.00,0.00\n"
  })
}

fn set_mode(path: Path, mode: Int) {
  main_host().edit_disk(disk => {
    with Fs, Disk, FileInfo, FileControl = edit disk {
      file_details.chmod(path, mode) catch _ { panic("the file is there") }
    }
  })
}

test "--out replaces an empty file, or one that can't be read" with scenarios {
  (contents, mode) = each(("", 0x180), (header, 0x80))
  with_tool(() => {
    expected = picture_from("web.csv")
    write_file("out.ppm", contents)
    set_mode("out.ppm", mode)
    expect run_command("web.csv --out out.ppm") == CommandResult {}
    expect read_file_bytes("out.ppm") == expected
  })
}
