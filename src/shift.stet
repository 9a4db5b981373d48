// The corrections to services' clocks that --shift gives.
import decimal
import ./input
import ./times { Shift }

pub type Refusal = unreadable | too_large | repeated(Text)

pub fn Refusal.message(self) -> Text {
  match self {
    :unreadable => "--shift needs SERVICE=SECONDS, such as db=+2 or db=-1.5, with up to 9 decimals"
    :too_large => "--shift can't be more than 86400 seconds either way"
    :repeated(service) => "--shift is given twice for {service}"
  }
}

// Returns each service's shift, from values such as db=+2.
pub fn read_all(values: [Text]) -> Map<Text, Shift> {
  // No value is dropped, or replaced by a later one.
  claim if succeeds { result.size == values.size }

  var shifts = Map<Text, Shift>()
  for value in values {
    (name, some(seconds)) = value.cut_last('=') else fail Refusal.unreadable
    service = input.service_name(name) else fail Refusal.unreadable
    if shifts.has(service) { fail Refusal.repeated(service) }
    shifts[service] = read_seconds(seconds)
  }

  shifts
}

fn read_seconds(seconds: Str) -> Shift {
  // By itself, `decimal.read` would also take 1e3, .5 and a tenth decimal that's 0.
  (whole, fraction) = (seconds.strip_prefix("+") else seconds.trim_prefix("-")).cut('.')
  decimals = fraction else "0"
  if not is_digits(whole) or not is_digits(decimals) or decimals.size > 9 {
    fail Refusal.unreadable
  }

  nanoseconds = decimal.read(seconds, 9) else fail Refusal.too_large
  Shift.of(nanoseconds) else fail Refusal.too_large
}

fn is_digits(part: Str) -> Bool {
  not part.is_empty() and part.bytes.all(byte => byte.is_digit())
}

// Writes a shift in seconds, with a sign and no needless zeros.
pub fn text(shift: Shift) -> Text {
  "{if shift < 0 { "-" } else { "+" }}{decimal.text(shift.abs(), 9).without_trailing_zeros()}"
}
