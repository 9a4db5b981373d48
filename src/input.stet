// Reads events from CSV, which has the columns service, earliest and latest, and maybe others.
import csv
import streams
import system
import unicode
import ./timeline { Timeline }
import ./times { Interval, Stamp }

// What's wrong with the input, and on which line.
pub data Mistake { line: Int, problem: Problem }

pub type Problem =
  | not_utf8
  | no_header
  | bad_csv(csv.ErrorKind)
  | missing_column(Column)
  | blank_service
  | bad_time(Column)
  | backward

pub type Column = service | earliest | latest

pub fn Problem.message(self) -> Text {
  match self {
    :not_utf8 => "the text isn't UTF-8"
    :no_header => "there's no header, or any other text"
    :bad_csv(kind) => "{kind.message()}"
    :missing_column(column) => "the header has no column named {column.name}"
    :blank_service => "the service has no name"
    :bad_time(column) => times.not_a_time(column.name)
    :backward => "earliest is after latest"
  }
}

// Returns a service's name without the spaces around it, or none if that leaves nothing.
pub fn service_name(text: Str) -> Text? {
  // Nothing else is changed, so names that differ in any other way are different services.
  claim (result else "") == unicode.trim(text) and result != ""

  name = unicode.trim(text)
  if name.is_empty() { none } else { name }
}

// Adds an event for each row, or fails with the first Mistake.
pub fn read_into(edit timeline: Timeline, bytes: [u8]) {
  claim if succeeds { read_rows never failed and read_rows returned _ }

  // No input passes without a header, since a failed export would then look like a quiet service.
  claim if succeeds { Header.of returned _ }
  claim if bytes.utf8() is some(text) and text.is_blank() { fails }

  text = bytes.utf8() else fail Mistake { line: first_line_not_utf8(bytes), problem: :not_utf8 }
  if text.is_blank() { fail Mistake { line: 1, problem: :no_header } }

  read_rows(edit timeline, text) catch csv.ParseError(e) {
    fail Mistake { line: e.line, problem: :bad_csv(e.kind) }
  }
}

fn first_line_not_utf8(bytes: [u8]) -> Int {
  var number = 1
  for line in bytes.split('\n') {
    if line.utf8() is none { break }
    number += 1
  }

  number
}

fn read_rows(edit timeline: Timeline, text: Str) {
  // It reads to the end, and adds as many events as there are rows. The other two calls of `next`
  // read the header and find the end.
  claim if succeeds { last csv.Reader.next returned false }
  claim if succeeds { Timeline.add.calls.size == csv.Reader.next.calls.size - 2 }

  // A `named_reader` would refuse a header that repeats any name, even one that isn't used.
  var rows = csv.reader(text, ',')
  if not rows.next() { panic("text that isn't blank has a row") }
  header = Header.of(rows.row, rows.line)

  while rows.next() {
    if rows.row.size != header.size { fail mistake(rows, :bad_csv(:wrong_cell_count)) }

    service = service_name(header.cell(rows, :service)) else fail mistake(rows, :blank_service)
    event = Interval.between(header.time(rows, :earliest), header.time(rows, :latest))
      else fail mistake(rows, :backward)
    timeline.add(service, event)
  }
}

// Whether a file's first row is a header that `read_into` would accept. It reads no further, since
// the rest may be damaged, or be a huge picture.
pub fn has_header<E>(next_chunk: fn() -> List<u8>? fails E | streams.LineTooLong) -> Bool {
  var lines = streams.LineReader.new(system.no_limit), rows = csv.line_reader(',')
  rows.max_row_bytes = system.no_limit
  while lines.next(next_chunk) {
    match rows.add_line(lines.line_with_ending()) {
      :need_input => {}
      :invalid(_) => return false
      :row => {
        _ = Header.of(rows.row, rows.line) catch _ { return false }
        return true
      }
    }
  }

  false
}

// How many cells each row has, and the place of each Column among them.
data Header { size: Int, places: List<Int> }

fn Header.of(row: [Text], line: Int) -> Header {
  names = row.map(name => name.trim().lower_ascii())
  var places = List<Int>()
  for column in Column.all {
    place = names.find(column.name) else fail Mistake { line, problem: :missing_column(column) }
    if names[place + 1..].has(column.name) {
      fail Mistake { line, problem: :bad_csv(:duplicate_column) }
    }

    places.push(place)
  }

  Header { size: names.size, places }
}

fn Header.cell(self, rows: csv.Reader, column: Column) -> Str { rows.row[@places[Int(column)]] }

fn Header.time(self, rows: csv.Reader, column: Column) -> Stamp {
  times.parse(@cell(rows, column).trim()) else fail mistake(rows, :bad_time(column))
}

fn mistake(rows: csv.Reader, take problem: Problem) -> Mistake {
  Mistake { line: rows.line, problem }
}
