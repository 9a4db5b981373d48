// Runs the real command on a simulated machine, for other tests.
import server/scenarios { CommandResult, read_file_bytes, run_command }
import ./main

pub const header = "service,earliest,latest\n"
pub const web_row = "web,2027-01-07T14:00:05Z,2027-01-07T14:00:05Z\n"
pub const api_row = "api,2027-01-07T14:00:00Z,2027-01-07T14:00:09Z\n"
const backward_row = "api,2027-01-07T14:00:09Z,2027-01-07T14:00:00Z\n"

pub const two_api_rows = [
  "api,2027-01-07T14:03:00Z,2027-01-07T14:03:00Z",
  "api,2027-01-07T14:03:10Z,2027-01-07T14:03:16Z",
]

pub fn log_of(rows: [Str]) -> Text { header + rows.map(row => "{row}\n").join("") }

// Runs a scene on a machine that has two good logs and a bad one.
pub fn with_tool(scene: fn()) {
  scenarios.run(
    main.main,
    autostart: false,
    files: [
      ("web.csv", header + web_row),
      ("api.csv", header + api_row),
      ("bad.csv", header + web_row + backward_row),
    ],
    scene,
  )
}

pub fn refusal(exit_code: Int, message: Str) -> CommandResult {
  CommandResult { exit_code, stderr: "timeline: {message}\n" }
}

// Runs a command that should succeed, and returns the picture that it saves.
pub fn picture_from(arguments: Str, input: Str = "") -> List<u8> {
  expect run_command("{arguments} --out out.ppm", input: input) == CommandResult {}
  read_file_bytes("out.ppm") else panic("the picture was saved")
}

pub const counts_header = "service,events,certain,possible,before,inside,after\n"

pub fn counted(rows: [Str]) -> CommandResult {
  CommandResult { stdout: counts_header + rows.map(row => "{row}\n").join("") }
}

// Expects --counts to give these rows for a log that's piped in.
pub fn expect_counts(options: Str, rows: [Str], expected: [Str]) {
  with_tool(() => {
    expect run_command("--counts {options}", input: log_of(rows)) == counted(expected)
  })
}
