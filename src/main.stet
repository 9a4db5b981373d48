// The command: it reads events from CSV files, and prints or saves a picture of them, or counts.
import cli
import io
import system
import ./axis { Width }
import ./counts
import ./failure { Failure, bad_input, cannot_start, output_lost }
import ./input
import ./output
import ./picture
import ./plot { Plot }
import ./shift
import ./timeline { Timeline }
import ./times { Interval, Stamp }
import ./window { Window }

// Draws log events as a PPM image, with a lane for each service. Each FILE is CSV with the columns
// service, earliest and latest. With no FILE, it reads standard input.
data Options {
  files: List<cli.File>,
  lanes: List<Text>,    // put this service's lane next, ahead of those in the input
  from: Text?,          // begin the window at this time, and not at the first event
  to: Text?,            // end the window at this time, and not at the last event
  shifts: List<Text>,   // add this many seconds to a service's times, as in db=+2
  counts: Bool,         // write each lane's figures as CSV, in place of the picture
  out: cli.File?,       // save the picture or the counts here, instead of printing them
  width: Width = 1200,  // the width of the time axis, in pixels
}

Options is cli.Cli {
  files as "FILE",
  lanes as "-l --lane SERVICE",
  from as "--from TIME",
  to as "--to TIME",
  shifts as "--shift SERVICE=SECONDS",
  out as "-o --out FILE",
  width as "-w --width PIXELS"
}

// With no FILE there's one input, which is standard input.
fn Options.inputs(self) -> List<cli.File?> {
  if @files.is_empty() { [none] } else { @files.map(file => some(file)) }
}

fn main() -> u8 {
  options = cli.read<Options>("timeline") catch e { return cli.report(e) }
  run(options) catch e {
    failure = match e {
      Failure(failure) => failure
      io.Error(unreadable) => cannot_start("{unreadable}")
    }

    return io.report(failure.exit_code, "timeline: {system.unquoted_line(failure.message)}")
  }

  0
}

fn run(options: Options) {
  // Nothing is printed or saved until every input has been read without a mistake.
  claim before io.save_or_print(_, _) {
    read_events never failed and read_events.calls.size == max(options.files.size, 1)
  }

  claim before read_events(_, file) { file == options.files.get(read_events.calls.size) }

  // No input is read, and so nothing is saved, until --out has been found not to be a log.
  claim before read_events(_, _) {
    if options.out is some(out) { last output.is_log(out) returned false }
  }

  claim before io.save_or_print(path, _) { path == options.out?.path() }

  // The window is chosen before any event is shifted, and is the one that's drawn or counted.
  claim before Window.of(_, _, _) { Timeline.shift never called }
  claim before Plot.of(_, used, _) { last Window.of returned chosen and used == chosen }
  claim before counts.to_csv(_, used) { last Window.of returned chosen and used == chosen.span }

  // The shifts that were read are applied once, before anything is drawn or counted.
  claim before Timeline.shift(_, used) {
    last shift.read_all returned given and identical(used, given)
  }

  claim Timeline.shift.calls.size <= 1
  claim before Plot.of(_, _, _) { Timeline.shift returned _ }
  claim before counts.to_csv(_, _) { Timeline.shift returned _ }

  // There's no other way to print or save.
  claim never uses Stdout except [io.save_or_print]
  claim never uses files except [files.read, io.save_or_print]

  // What's wrong with the options is refused without waiting for the input.
  (from, to) = read_window_ends(options)
  shifts = shift.read_all(options.shifts) catch refusal { fail cannot_start(refusal.message()) }
  output.check(options.out, options.inputs(), is_picture: not options.counts)

  var timeline = read_timeline(options)

  // The window comes first, so that no shift can move the axis.
  shown = Window.of(timeline, from, to) catch refusal { fail failure_for(refusal) }
  timeline.shift(shifts) catch e {
    fail cannot_start("--shift names {e.service}, which has no lane")
  }

  write(options, timeline, shown)
}

fn read_window_ends(options: Options) -> (Stamp?, Stamp?) {
  (from, to) = (read_time("--from", options.from), read_time("--to", options.to))
  if from is some(start) and to is some(end) and Interval.between(start, end) is none {
    fail failure_for(:backward)
  }

  (from, to)
}

fn read_time(option: Str, text: Text?) -> Stamp? {
  written = try text
  times.parse(written.trim()) else fail cannot_start(times.not_a_time(option))
}

table failure_for(refusal: window.Refusal) -> Failure {
  :no_events => bad_input("there are no events to draw")
  :backward  => cannot_start("the window ends before it starts")
}

fn read_timeline(options: Options) -> Timeline {
  var timeline = Timeline.new()
  for lane in options.lanes {
    service = input.service_name(lane) else fail cannot_start("--lane needs a service's name")
    timeline.name_service(service)
  }

  for file in options.inputs() {
    output.check_against(options.out, file)
    read_events(edit timeline, file)
  }

  timeline
}

// Reads standard input if there's no file.
fn read_events(edit timeline: Timeline, file: cli.File?) {
  claim if succeeds { input.read_into returned _ }

  bytes = io.reader_or_stdin(file?.path()).read_all()
  input.read_into(edit timeline, bytes) catch mistake {
    source = file?.text() else "standard input"
    fail bad_input("{source}, line {mistake.line}: {mistake.problem.message()}")
  }
}

fn write(options: Options, timeline: Timeline, shown: Window) {
  {
    if options.counts {
      text = counts.to_csv(timeline, shown.span)
      io.save_or_print(options.out?.path(), add => add(text))
    } else {
      plot = Plot.of(timeline, shown, options.width)
      io.save_or_print(options.out?.path(), add => picture.write_ppm(plot, add))
    }
  } catch e {
    fail output_lost("couldn't write the {if options.counts { "counts" } else { "picture" }}: {e}")
  }
}
