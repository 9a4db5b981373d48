// The plots that the picture's tests share, and the inputs that they generate.
import ./plot { Plot, plot_of }
import ./timeline { Service }
import ./times { Interval, nanoseconds, seconds }

// These span 575 nanoseconds, so each column holds one, and time 0 is in column 12.
pub fn two_lanes() -> Plot {
  plot_of([
    ("web", Interval { earliest: 575, latest: 575 }),
    ("api", Interval { earliest: 0, latest: 199 }),
    ("api", Interval { earliest: 100, latest: 100 }),
  ])
}

// As in `two_lanes`, time 0 is in column 12. The fullest column isn't in the first or last lane.
pub fn uneven_lanes() -> Plot {
  var events: List<(Str, Interval)> = [("quiet", Interval { earliest: 0, latest: 0 })]
  events.grow_by(40, ("busy", Interval { earliest: 575, latest: 575 }))
  events.push(("busy", Interval { earliest: 0, latest: 0 }))
  events.push(("vague", Interval { earliest: 0, latest: 575 }))
  plot_of(events)
}

// The window is from 10 to 20 seconds.
pub fn cut_lanes() -> Plot {
  var events: List<(Str, Interval)> = [
    ("both", seconds(0, 30)),
    ("inside", seconds(10, 20)),
    ("barely", Interval { earliest: 10 * times.second, latest: 20 * times.second + 1 }),
    ("touches", seconds(5, 10)),
  ]

  events.grow_by(1200, ("early", seconds(9, 9)))
  plot_of(events, span: seconds(10, 20))
}

// The axis is from 0 to 30 seconds, as web's event is.
pub const web_and_db: List<(Str, Interval)> = [("web", seconds(0, 30)), ("db", seconds(10, 10))]

// These are within 255 nanoseconds, so that they often overlap.
pub type Events = List<(Service, u8, u8)> where 1 <= it.size <= 8

pub fn named(events: Events) -> List<(Str, Interval)> {
  events.map(((service, a, b)) => (service.name, nanoseconds(a, b)))
}

// A time near 1970 at any scale, so that an event may dwarf a window, or just touch it.
type Digit = Int where -9 <= it <= 9
type Power = Int where 0 <= it <= 6
pub data Point { digit: Digit, power: Power }
pub data Stretch { a: Point, b: Point }

pub fn Point.time(self) -> Int { @digit * 100.pow(@power) }

pub fn Stretch.interval(self) -> Interval { nanoseconds(@a.time(), @b.time()) }

pub type Rows = List<(Service, Stretch)> where 1 <= it.size <= 5

pub fn events_of(rows: [(Service, Stretch)]) -> List<(Str, Interval)> {
  rows.map(((service, event)) => (service.name, event.interval()))
}

// Naming these first gives each service a lane, and so a place in a list of shifts.
pub const services: List<Str> = Service.all.map(service => service.name)
