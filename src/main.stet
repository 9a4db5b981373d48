// The command: it reads events from CSV files, and prints or saves a picture of them, or counts.
import cli
import io
import system
import ./axis { Width }
import ./counts
import ./input
import ./picture
import ./plot { Plot }
import ./shift
import ./timeline { Timeline }
import ./times { Interval, Stamp }
import ./window { Window }

// Draws log events as a PPM image, with a lane for each service. Each FILE is CSV with the columns
// service, earliest and latest. With no FILE, it reads standard input.
data Options {
  files: List<cli.File>,
  lanes: List<Text>,    // put this service's lane next, ahead of those in the input
  from: Text?,          // begin the window at this time, and not at the first event
  to: Text?,            // end the window at this time, and not at the last event
  shifts: List<Text>,   // add this many seconds to a service's times, as in db=+2
  counts: Bool,         // write each lane's figures as CSV, in place of the picture
  out: cli.File?,       // save the picture or the counts here, instead of printing them
  width: Width = 1200,  // the width of the time axis, in pixels
}

Options is cli.Cli {
  files as "FILE",
  lanes as "-l --lane SERVICE",
  from as "--from TIME",
  to as "--to TIME",
  shifts as "--shift SERVICE=SECONDS",
  out as "-o --out FILE",
  width as "-w --width PIXELS"
}

// Why a run stopped, in words for the user.
data Failure { exit_code: u8, message: Text }

const bad_input = 1
const cannot_start = 2
const output_lost = 3

// Whether the output would go to the file that this input is read from. With no name, either is a
// standard stream, which may have been redirected. A terminal or a socket can safely be both.
fn would_overwrite(file: cli.File?, out: cli.File?) -> Bool {
  source = io.stat(file?.path() else "/dev/stdin") else return false
  destination = io.stat(out?.path() else "/dev/stdout") else return false
  source.kind is :file and source.is_same_file(destination)
}

// Whether --out is an ordinary file that can be read, and begins as a log does. A pipe isn't
// opened, since reading it would wait, or take what's meant for its reader.
fn is_log(out: cli.File) -> Bool {
  {
    destination = io.stat(out.path()) else return false
    if destination.kind is not :file { return false }

    var file = io.reader(out.path())
    input.has_header(() => file.next())
  } catch _ {
    false
  }
}

// The message is more exact if the log is known to be one of the inputs.
fn failure_for_log(files: [cli.File], out: cli.File) -> Failure {
  is_input = {
    if files.is_empty() {
      would_overwrite(none, out)
    } else {
      files.any(file => would_overwrite(file, out))
    }
  } catch _ {
    false
  }

  problem = if is_input { "one of the inputs" } else { "a log, which would be overwritten" }
  Failure { exit_code: cannot_start, message: "--out is {problem}" }
}

// Whether the output would be printed on a terminal, or --out names any device but /dev/null. That
// covers a terminal's many names, since only a standard stream can be asked whether it's one.
fn goes_to_device(out: cli.File?) -> Bool {
  named = out else return Terminal.is_terminal(:output)
  destination = io.stat(named.path()) else return false
  is_device = destination.kind is :char_device | :block_device
  is_device and not io.is_same_file(named.path(), "/dev/null")
}

// Reads standard input if there's no file.
fn read_events(edit timeline: Timeline, file: cli.File?, out: cli.File?) {
  claim if succeeds { input.read_into returned _ }

  bytes = {
    if would_overwrite(file, out) {
      destination = if out is none { "standard output" } else { "--out" }
      fail Failure { exit_code: cannot_start, message: "{destination} is one of the inputs" }
    }

    io.reader_or_stdin(file?.path()).read_all()
  } catch io.Error(e) {
    fail Failure { exit_code: cannot_start, message: "{e}" }
  }

  input.read_into(edit timeline, bytes) catch mistake {
    source = file?.text() else "standard input"
    message = "{source}, line {mistake.line}: {mistake.problem.message()}"
    fail Failure { exit_code: bad_input, message }
  }
}

fn read_time(option: Str, text: Text?) -> Stamp? {
  written = try text
  times.parse(written.trim()) else {
    message = "{option} isn't a time such as 2027-01-07T14:03:20.5Z"
    fail Failure { exit_code: cannot_start, message }
  }
}

table failure_for(refusal: window.Refusal) -> Failure {
  :no_events => Failure { exit_code: bad_input, message: "there are no events to draw" }
  :backward  => Failure { exit_code: cannot_start, message: "the window ends before it starts" }
}

fn run(options: Options) {
  // Nothing is printed or saved until every input has been read without a mistake.
  claim before io.save_or_print(_, _) {
    read_events never failed and read_events.calls.size == max(options.files.size, 1)
  }

  claim before read_events(_, file, _) { file == options.files.get(read_events.calls.size) }

  // No input is read, and so nothing is saved, until --out has been found not to be a log.
  claim before read_events(_, _, _) {
    if options.out is some(out) { last is_log(out) returned false }
  }

  claim before io.save_or_print(path, _) { path == options.out?.path() }

  // The window is chosen before any event is shifted, and is the one that's drawn or counted.
  claim before Window.of(_, _, _) { Timeline.shift never called }
  claim before Plot.of(_, used, _) { last Window.of returned chosen and used == chosen }
  claim before counts.to_csv(_, used) { last Window.of returned chosen and used == chosen.span }

  // The shifts that were read are applied once, before anything is drawn or counted.
  claim before Timeline.shift(_, used) {
    last shift.read_all returned given and identical(used, given)
  }

  claim Timeline.shift.calls.size <= 1
  claim before Plot.of(_, _, _) { Timeline.shift returned _ }
  claim before counts.to_csv(_, _) { Timeline.shift returned _ }

  // There's no other way to print or save.
  claim never uses Stdout except [io.save_or_print]
  claim never uses files except [files.read, io.save_or_print]

  // Options that contradict each other are refused without waiting for the input.
  (from, to) = (read_time("--from", options.from), read_time("--to", options.to))
  if from is some(start) and to is some(end) and Interval.between(start, end) is none {
    fail failure_for(:backward)
  }

  shifts = shift.read_all(options.shifts) catch refusal {
    fail Failure { exit_code: cannot_start, message: refusal.message() }
  }

  // The counts may be printed on a terminal, but --out keeps a picture's rules.
  prints_text = options.counts and options.out is none
  is_refused = (not prints_text and goes_to_device(options.out)) catch e {
    fail Failure { exit_code: cannot_start, message: "{e}" }
  }

  if is_refused {
    message = if options.out is none {
      "use --out, or redirect the picture to a file"
    } else {
      "--out is a terminal or another device"
    }

    fail Failure { exit_code: cannot_start, message }
  }

  if options.out is some(out) and is_log(out) { fail failure_for_log(options.files, out) }

  var timeline = Timeline.new()
  for lane in options.lanes {
    service = input.service_name(lane)
      else fail Failure { exit_code: cannot_start, message: "--lane needs a service's name" }
    timeline.name_service(service)
  }

  if options.files.is_empty() { read_events(edit timeline, none, options.out) }
  for file in options.files { read_events(edit timeline, file, options.out) }

  // The window comes first, so that no shift can move the axis.
  shown = Window.of(timeline, from, to) catch refusal { fail failure_for(refusal) }
  timeline.shift(shifts) catch e {
    message = "--shift names {e.service}, which has no lane"
    fail Failure { exit_code: cannot_start, message }
  }

  {
    if options.counts {
      text = counts.to_csv(timeline, shown.span)
      io.save_or_print(options.out?.path(), add => add(text))
    } else {
      plot = Plot.of(timeline, shown, options.width)
      io.save_or_print(options.out?.path(), add => picture.write_ppm(plot, add))
    }
  } catch e {
    output = if options.counts { "counts" } else { "picture" }
    fail Failure { exit_code: output_lost, message: "couldn't write the {output}: {e}" }
  }
}

fn main() -> u8 {
  options = cli.read<Options>("timeline") catch e { return cli.report(e) }
  run(options) catch failure {
    return io.report(failure.exit_code, "timeline: {system.unquoted_line(failure.message)}")
  }

  0
}
