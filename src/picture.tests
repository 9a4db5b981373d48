// These read a picture back from its file, and so test layout.stet and captions.stet too.
import ./image { Image }
import ./ink
import ./palette { brightness }
import ./plot { plot_of }
import ./samples {
  Events, Point, Rows, Stretch, cut_lanes, events_of, named, services, two_lanes, uneven_lanes,
  web_and_db,
}
import ./shift
import ./timeline { Service }
import ./times { Interval, Shift, seconds }

pub fn ppm_of(plot: Plot) -> List<u8> {
  var file = List<u8>()
  write_ppm(plot, bytes => file.extend(bytes))
  file
}

fn Image.of(plot: Plot) -> Image { Image.read(ppm_of(plot)) }

fn top_of(lane: Int) -> Int { title_height + lane * lane_height }

// Returns the columns of the axis that aren't `blank`, in one row of a lane.
fn marked_columns(plot: Plot, lane: Int, row: Int, blank: Pixel) -> List<Int> {
  (image, left) = (Image.of(plot), Layout.of(plot).left)
  columns = List.filled_by(plot.axis.width, column => column)
  columns.filter(column => image.pixel(left + column, top_of(lane) + row) != blank)
}

// Expects a picture to be the plain one, but for a label beside each lane that has one.
pub fn expect_labeled(file: [u8], plain: [u8], labels: [Text]) {
  var image = Image.read(file)
  for lane, label in labels {
    if not label.is_empty() { image.erase(top_of(lane) + text_top, label) }
  }

  expect image.is_widened(Image.read(plain))
  if labels.all(label => label.is_empty()) { expect file == plain }
}

// Ticks

test "an exact event is a tick one pixel wide, in its own lane" {
  row = each(band_top, band_top + band_height - 1)
  expect marked_columns(two_lanes(), 0, row, palette.blank_lane) == [587]
}

test "only a tick reaches past the band, even in a smear" {
  row = each(band_top - tick_overhang, band_top + band_height + tick_overhang - 1)
  expect marked_columns(two_lanes(), 0, row, palette.page) == [587]
  expect marked_columns(two_lanes(), 1, row, palette.page) == [112]
}

test "a vague event that fits in one pixel doesn't reach past the band" {
  plot = plot_of([
    ("web", Interval { earliest: 7 * times.second, latest: 7 * times.second + 1 }),
    ("api", Interval { earliest: 0, latest: 30 * times.second }),
  ])

  expect marked_columns(plot, 0, band_top, palette.blank_lane).size == 1
  expect marked_columns(plot, 0, each(band_top - 1, band_top + band_height), palette.page) == []
}

test "a tick's ends show only the exact events, however dark the smear behind it" {
  var events: List<(Str, Interval)> = [("web", Interval { earliest: 100, latest: 100 })]
  events.grow_by(50, ("web", Interval { earliest: 99, latest: 101 }))
  events.push(("api", Interval { earliest: 0, latest: 0 }))
  events.push(("api", Interval { earliest: 575, latest: 575 }))
  (image, left) = (Image.of(plot_of(events)), Layout.of(plot_of(events)).left)
  lone_tick = image.pixel(left + 12, top_of(1) + band_top)
  expect image.pixel(left + 112, top_of(0) + band_top - 1) == lone_tick
  expect brightness(image.pixel(left + 112, top_of(0) + band_top)) < brightness(lone_tick)
}

test "an exact event at a round time is right above that time's mark" {
  plot = plot_of([
    ("web", Interval { earliest: 10 * times.second, latest: 10 * times.second }),
    ("api", Interval { earliest: 0, latest: 30 * times.second }),
  ])

  [tick] = marked_columns(plot, 0, band_top, palette.blank_lane) else panic("one tick")
  (image, x) = (Image.of(plot), Layout.of(plot).left + tick)
  expect image.pixel(x, top_of(2) + mark_height - 1) == palette.text
  expect image.shows(x - 48, top_of(2) + mark_height + 4, "00:00:10")
}

test "a shift that only reaches an end of the axis moves its tick, and adds no window" {
  (shift, column) = each((-10 * times.second, 12), (20 * times.second, 587))
  plot = plot_of(web_and_db, shifts: [0, shift])
  expect marked_columns(plot, 1, band_top, palette.blank_lane) == [column]
  expect Image.of(plot).shows(Layout.of(plot).left, margin, "2 events, with times in UTC")
  expect Image.of(plot).height == Image.of(plot_of(web_and_db)).height
}

// Smears

test "a smear colors all of its interval, and nothing outside it" {
  columns = marked_columns(two_lanes(), 1, band_top, palette.blank_lane)
  expect columns == List.filled_by(200, index => 12 + index)
}

test "a smear darkens softly toward its middle, and is paler than a tick" {
  (image, left) = (Image.of(uneven_lanes()), Layout.of(uneven_lanes()).left)
  tick = brightness(image.pixel(left + 12, top_of(0) + band_top))
  smear =
    List.filled_by(600, column => brightness(image.pixel(left + column, top_of(2) + band_top)))

  // Its only step is at each end, from a blank lane to the scale's faintest color.
  expect smear[11] == brightness(palette.blank_lane) and smear[588] == smear[11]
  expect smear[12] == brightness(palette.shade(0)) and smear[587] == smear[12]
  for column in 1..300 {
    if column == 12 { continue }

    expect 0 <= smear[column - 1] - smear[column] <= 3
    expect 0 <= smear[600 - column] - smear[599 - column] <= 3
  }

  expect tick + 200 < smear[300] < smear[0] - 30
}

test "a cut smear is as dark at the window's edges as in its middle, and the ends stay blank" {
  (image, left) = (Image.of(cut_lanes()), Layout.of(cut_lanes()).left)
  middle = image.pixel(left + 300, top_of(0) + band_top)
  expect middle != palette.blank_lane
  for column in 0..600 {
    expected = if 12 <= column < 588 { middle } else { palette.blank_lane }
    expect image.pixel(left + column, top_of(0) + band_top) == expected
  }
}

// The claims stop at each lane's own canvas, so this reads the lanes back from the whole file.
test "the file has each column's ink in its color, in its own lane" (events: Events) {
  plot = plot_of(named(events))
  (image, left) = (Image.of(plot), Layout.of(plot).left)
  fullest = plot.lanes.flat_map(lane => lane.ink).max() else panic("there are columns")
  scale = Scale.new(600, fullest)
  for index, lane in plot.lanes {
    for column, units in lane.ink {
      color: Pixel = if lane.is_possible[column] { scale.color(units) } else { palette.blank_lane }
      for row in [band_top, band_top + band_height - 1] {
        expect image.pixel(left + column, top_of(index) + row) == color
      }
    }
  }
}

// Where a band is blank

// Whether a pixel is darker than a blank lane by at least 12 in red, green or blue.
fn stands_out(pixel: Pixel) -> Bool {
  [0, 1, 2].any(channel => Int(palette.blank_lane[channel]) - pixel[channel] >= 12)
}

test "a service that's named but has no events gets a blank lane" {
  plot = plot_of([("web", Interval { earliest: 0, latest: 0 })], lanes: ["quiet"])
  expect marked_columns(plot, 0, band_top, palette.blank_lane) == []
  expect marked_columns(plot, 1, band_top, palette.blank_lane) == [300]
}

test "an event that only touches the window leaves one faint column, and no tick" {
  (image, left) = (Image.of(cut_lanes()), Layout.of(cut_lanes()).left)
  expect marked_columns(cut_lanes(), 3, band_top, palette.blank_lane) == [12]
  expect image.pixel(left + 12, top_of(3) + band_top) == palette.shade(0)
  expect marked_columns(cut_lanes(), 3, band_top - 1, palette.page) == []
}

test "a lane isn't blank in a short window that its long events may be in" {
  hour = Interval { earliest: 0, latest: 3600 * times.second }
  window = Interval { earliest: 1800 * times.second, latest: 1805 * times.second }
  var events = List<(Str, Interval)>()
  events.grow_by(5, ("cron", hour))
  plot = plot_of(events, span: window)
  (image, left) = (Image.of(plot), Layout.of(plot).left)
  for column in 12..588 {
    expect stands_out(image.pixel(left + column, top_of(0) + band_top))
  }
}

test "a band is blank just where nothing can have happened, and elsewhere clearly isn't" (
  rows: Rows,
  span: Stretch?,
  shift: Point,
) {
  shifts: [Shift; 3] = [0, shift.time(), 0]
  plot = plot_of(events_of(rows), services, span?.interval(), shifts)
  (image, left, window) = (Image.of(plot), Layout.of(plot).left, plot.window.span)
  for lane, service in Service.all {
    events = rows.filter(row => row.0 == service).map(row => row.1.interval())
    for column in 0..600 {
      first = max(plot.axis.start_of(column), window.earliest) - shifts[lane]
      last = min(plot.axis.start_of(column + 1) - 1, window.latest) - shifts[lane]
      is_possible = events.any(event => max(first, event.earliest) <= min(last, event.latest))
      for row in [band_top, band_top + band_height - 1] {
        pixel = image.pixel(left + column, top_of(lane) + row)
        expect if is_possible { stands_out(pixel) } else { pixel == palette.blank_lane }
      }
    }
  }
}

// The scale and its key

test "one event has the same color in a quiet lane as in a busy one" {
  (image, left) = (Image.of(uneven_lanes()), Layout.of(uneven_lanes()).left)
  row = each(band_top - 1, band_top)
  in_quiet_lane = image.pixel(left + 12, top_of(0) + row)
  expect image.pixel(left + 12, top_of(1) + row) == in_quiet_lane
  expect image.pixel(left + 587, top_of(1) + row) == palette.shade(1)
  expect in_quiet_lane != palette.shade(1)
}

test "the picture ends with the key to its lanes' scale" {
  (image, left) = (Image.of(uneven_lanes()), Layout.of(uneven_lanes()).left)
  key = legend.draw(image.width, left, Scale.new(600, 40 * ink.per_event))
  expect image.bytes.ends_with(key.bytes)
}

test "events outside the window aren't drawn, and don't set the scale" {
  expect marked_columns(cut_lanes(), 4, band_top, palette.blank_lane) == []
  (image, left) = (Image.of(cut_lanes()), Layout.of(cut_lanes()).left)
  key = legend.draw(image.width, left, Scale.new(600, 0))
  expect image.bytes[..image.bytes.size - image.width * notes_height * 3].ends_with(key.bytes)
}

// The title and the notes

test "the title counts the events" {
  plot = two_lanes()
  expect Image.of(plot).shows(Layout.of(plot).left, margin, "3 events, with times in UTC")
}

test "the title counts any events, in any lanes" (events: Events) {
  plot = plot_of(named(events))
  title = if events.size == 1 { "1 event, with" } else { "{events.size} events, with" }
  expect Image.of(plot).shows(Layout.of(plot).left, margin, title)
}

test "a window's title gives its ends, and how many of all the events may be in it" {
  expect Image.of(cut_lanes()).shows(
    Layout.of(cut_lanes()).left,
    margin,
    "4 of 1,204 events may be in the window from 1970-01-01 00:00:10 to 1970-01-01 00:00:20 UTC",
  )
}

test "a window's picture says what the figures mean" {
  (image, left) = (Image.of(cut_lanes()), Layout.of(cut_lanes()).left)
  top = image.height - notes_height
  expect image.shows(left, top, "left of a lane: events' worth before the window")
  expect image.shows(left, top + line_height, "right of a lane: events' worth after the window")
}

test "with no window, a picture says what a shift took past an end of the axis" {
  plot = plot_of(web_and_db, shifts: [0, each(-11, 21) * times.second])
  (image, left) = (Image.of(plot), Layout.of(plot).left)
  figure_left = if plot.lanes[1].shift < 0 {
    left - label_gap - text_width("1.00")
  } else {
    left + 610
  }

  expect marked_columns(plot, 1, band_top, palette.blank_lane) == []
  expect image.shows(figure_left, top_of(1) + text_top, "1.00")
  expect image.shows(left, margin, "1 of 2 events may be in the window from 1970-01-01 00:00:00 to")
  expect image.shows(left, image.height - notes_height, captions.notes[0])
}

// Names, figures and shifts

// The names end before the room for the widest figure that any lane could have.
fn names_end(left: Int, widest_figure: Str) -> Int {
  left - text_width(widest_figure) - 3 * label_gap
}

// Expects a stretch of a lane to have these texts at these places, whole and apart, and no more.
fn Image.expect_only(self, left: Int, right: Int, lane: Int, texts: [(Int, Str)]) {
  var done = left
  for (x, text) in texts {
    if text.is_empty() { continue }

    expect done < x and @is_bare(done, top_of(lane), x, top_of(lane + 1))
    expect @shows(x, top_of(lane) + text_top, text)
    done = x + text_width(text)
  }

  expect done < right and @is_bare(done, top_of(lane), right, top_of(lane + 1))
}

test "each lane has its service's whole name beside it" {
  names = ["web", "a-service-with-a-rather-long-name", "支付"]
  plot = plot_of(names.map(name => (name, Interval { earliest: 0, latest: 9 })))
  (image, right) = (Image.of(plot), names_end(Layout.of(plot).left, "1.00"))
  for lane, name in names {
    expect image.shows(right - text_width(name), top_of(lane) + 21, name)
  }
}

test "a figure is on each side that a lane reaches, even if it's 0.00, and clear of the name" {
  (image, left) = (Image.of(cut_lanes()), Layout.of(cut_lanes()).left)
  right = names_end(left, "1200.00")
  expected = [
    ("both", "0.25", "0.25"),
    ("inside", "", ""),
    ("barely", "", "0.00"),
    ("touches", "1.00", ""),
    ("early", "1200.00", ""),
  ]

  for lane, (name, before, after) in expected {
    (top, bottom) = (top_of(lane), top_of(lane + 1))
    (before_left, after_left) = (left - label_gap - text_width(before), left + 600 + label_gap)
    expect image.shows(right - text_width(name), top + text_top, name)
    expect image.is_bare(right, top, before_left, bottom)
    expect image.shows(before_left, top + text_top, before)
    expect image.shows(after_left, top + text_top, after)
    expect image.is_bare(after_left + text_width(after), top, image.width, bottom)
  }
}

test "a figure fits at the right of an axis that's wider than the title" {
  var events = List<(Str, Interval)>()
  events.grow_by(1000, ("late", seconds(9, 9)))
  plot = plot_of(events, span: seconds(1, 2), width: 2000)
  left = Layout.of(plot).left + 2000 + label_gap
  expect Image.of(plot).shows(left, top_of(0) + text_top, "1000.00")
}

test "a shifted lane has its shift at its right, and no other lane does" {
  (shift, label) = each(
    (2 * times.second, "(+2 s)"),
    (-1500 * times.millisecond, "(-1.5 s)"),
    (1, "(+0.000000001 s)"),
    (0, ""),
  )

  plot = plot_of(web_and_db, shifts: [0, shift])
  (image, left) = (Image.of(plot), Layout.of(plot).left)
  for lane, (name, expected) in [("web", ""), ("db", label)] {
    image.expect_only(0, left, lane, [(names_end(left, "1.00") - text_width(name), name)])
    image.expect_only(left + 600, image.width, lane, [(left + 610, expected)])
  }
}

test "whatever the shifts, each name, figure and shift is whole, and clear of all else" (
  rows: Rows,
  copies: u8,
  span: Stretch?,
  shifts: [Shift; 3],
) {
  // Some copies of the first row make its lane's figures longer.
  var all = copy rows[..]
  all.grow_by(copies, rows[0])
  plot = plot_of(events_of(all), services, span?.interval(), shifts)
  (image, layout) = (Image.of(plot), Layout.of(plot))
  (left, right) = (layout.left, layout.left + 600)
  for index, lane in plot.lanes {
    (name, before) = (Service.all[index].name, captions.before_figure(lane))
    image.expect_only(0, left, index, [
      (left - layout.name_gap - text_width(name), name),
      (left - label_gap - text_width(before), before),
    ])

    label = if shifts[index] == 0 { "" } else { "({shift.text(shifts[index])} s)" }
    image.expect_only(right, image.width, index, [
      (right + label_gap, captions.after_figure(lane)),
      (right + layout.shift_gap, label),
    ])
  }
}

// Any times that a row, or --from and --to, can give.
type AsRead = Interval where it.is_in_calendar()

test "any names and times fit in the picture" (first: (Text, AsRead), second: (Text, AsRead)) {
  plot = plot_of([(first.0, first.1), (second.0, second.1)])
  expect Image.of(plot).width > plot.axis.width
}

test "any window fits in the picture" (event: (Text, Interval), span: AsRead) {
  plot = plot_of([(event.0, event.1)], span: span)
  expect Image.of(plot).width > plot.axis.width
}

// No shift moves the axis

test "a shift doesn't move the axis, by its label or by a figure" {
  plain = Image.of(plot_of(web_and_db))
  moved = Image.of(plot_of(web_and_db, shifts: [0, each(2, -11) * times.second]))
  expect moved.drawn_in(top_of(2)) == plain.drawn_in(top_of(2))
}

test "the axis stays still as a shift makes a figure longer" {
  var events = List<(Str, Interval)>()
  events.grow_by(each(9, 10, 1000), ("a-long-name", seconds(10, 10)))
  events.push(("a-long-name", seconds(0, 0)))
  plain = Image.of(plot_of(events, span: seconds(5, 15)))
  moved = Image.of(plot_of(events, span: seconds(5, 15), shifts: [each(-6, 6) * times.second]))
  expect moved.drawn_in(top_of(1)) == plain.drawn_in(top_of(1))
}

// This goes by the pixels alone, and never asks the layout where anything is.
test "no shifts move a band, the axis or its labels, or change another lane's ticks" (
  rows: Rows,
  span: Stretch?,
  shifts: [Shift; 3],
) {
  plain = Image.of(plot_of(events_of(rows), services, span?.interval(), [0, 0, 0]))
  moved = Image.of(plot_of(events_of(rows), services, span?.interval(), shifts))
  for lane in 0..3 {
    for row in [band_top, band_top + band_height - 1] {
      expect moved.drawn_in(top_of(lane) + row) == plain.drawn_in(top_of(lane) + row)
      expect moved.drawn_in(top_of(lane) + row).size == 600
    }

    ticks = top_of(lane) + band_top - 1
    if shifts[lane] == 0 { expect moved.drawn_in(ticks) == plain.drawn_in(ticks) }
  }

  for y in top_of(3)..top_of(3) + axis_height { expect moved.drawn_in(y) == plain.drawn_in(y) }
}
