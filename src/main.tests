// These tests run the real main on a simulated machine.
import server/scenarios { CommandResult, run_command, start_command }

const header = "service,earliest,latest\n"
const web_row = "web,2027-01-07T14:00:05Z,2027-01-07T14:00:05Z\n"
const api_row = "api,2027-01-07T14:00:00Z,2027-01-07T14:00:09Z\n"
const backward_row = "api,2027-01-07T14:00:09Z,2027-01-07T14:00:00Z\n"

fn with_tool(scene: fn()) {
  scenarios.run(
    main,
    autostart: false,
    files: [
      ("web.csv", header + web_row),
      ("api.csv", header + api_row),
      ("bad.csv", header + web_row + backward_row),
    ],
    scene,
  )
}

fn refusal(exit_code: Int, message: Str) -> CommandResult {
  CommandResult { exit_code, stderr: "timeline: {message}\n" }
}

test "input that can't be drawn gives a message, and no picture" with scenarios {
  with_tool(() => {
    expect run_command("api.csv bad.csv") == refusal(1, "bad.csv, line 3: earliest is after latest")
    expect run_command("", input: header + "web,now,now")
      == refusal(1, "standard input, line 2: earliest isn't a time such as 2027-01-07T14:03:20.5Z")
    expect run_command("", input: header) == refusal(1, "there are no events to draw")
    expect run_command("web.csv x") == refusal(2, "\"x\": no such file or folder")
  })
}

test "a width that's out of range is refused" with scenarios {
  width = each(599, 20_001)
  with_tool(() => {
    result = run_command("web.csv --width {width}")
    expect result.exit_code == 2 and result.stderr.contains("--width")
  })
}

test "a reader that goes away ends the tool with 141" with scenarios {
  with_tool(() => {
    process = start_command("web.csv")
    process.close_output()
    expect process.wait_for_exit(1m) == 141
  })
}
