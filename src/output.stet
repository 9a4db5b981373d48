// Decides where the picture or the counts may go. An `out` or an input that's none is a standard
// stream. A refusal fails with a Failure, and a file that can't be looked at with an io.Error.
import cli
import io
import ./failure { cannot_start }
import ./input

// Refuses a device or a log at --out, and a picture on a terminal. It's called before any input is
// read.
pub fn check(out: cli.File?, inputs: [cli.File?], is_picture: Bool) {
  named = out else {
    if is_picture and Terminal.is_terminal(:output) {
      fail cannot_start("use --out, or redirect the picture to a file")
    }

    return
  }

  if is_device(named) { fail cannot_start("--out is a terminal or another device") }

  if is_log(named) {
    // The message is more exact if the log is known to be one of the inputs.
    for file in inputs {
      check_against(out, file) catch io.Error(_) { break }
    }

    fail cannot_start("--out is a log, which would be overwritten")
  }
}

// Refuses to write to the file that an input is read from, even by a stream that was redirected. A
// terminal or a socket can safely be both. Each input gets this check just before it's read.
pub fn check_against(out: cli.File?, file: cli.File?) {
  source = io.stat(file?.path() else "/dev/stdin") else return
  destination = io.stat(out?.path() else "/dev/stdout") else return
  if source.kind is :file and source.is_same_file(destination) {
    name = if out is none { "standard output" } else { "--out" }
    fail cannot_start("{name} is one of the inputs")
  }
}

// Whether --out names any device but /dev/null. That covers a terminal's many names, since only a
// standard stream can be asked whether it's one.
fn is_device(out: cli.File) -> Bool {
  destination = io.stat(out.path()) else return false
  destination.kind is :char_device | :block_device and not io.is_same_file(out.path(), "/dev/null")
}

// Whether --out is an ordinary file that can be read, and begins as a log does. A pipe isn't
// opened, since reading it would wait, or take what's meant for its reader.
fn is_log(out: cli.File) -> Bool {
  {
    destination = io.stat(out.path()) else return false
    if destination.kind is not :file { return false }

    var file = io.reader(out.path())
    input.has_header(() => file.next())
  } catch _ {
    false
  }
}
