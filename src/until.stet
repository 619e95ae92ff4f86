// The time that's given to `--until`, which is written just as a heading shows it.
import ./keys { Millis }

const latest_key_ms: Millis = (1 << 53) - 1

// `last` is the latest time at which a key counts.
pub type Until { pub readonly written: Text, pub readonly last: Millis }

pub Until is Shown {
  fn text(self) -> Text { @written }
}

pub Until is FromText {
  misfit = "must be a time as a heading shows it, such as 0:08 or 1:02:03"

  fn read(text: Str) -> Until? { parse(text) }
}

fn parse(text: Str) -> Until? {
  (hours, minutes, seconds) = match text.split(':').list() {
    [m, ss] => (0, try unpadded(m), try two_digits(ss))
    [h, mm, ss] if h != "0" => (try unpadded(h), try two_digits(mm), try two_digits(ss))
    else => return none
  }

  if minutes >= 60 or seconds >= 60 { return none }

  // The hours have no limit. Any time that's later than a key can be takes all of the keys.
  last = ((i128(hours) * 60 + minutes) * 60 + seconds) * 1000 + 999
  Until { written: text, last: Millis(min(last, latest_key_ms)) }
}

fn unpadded(digits: Str) -> Size? {
  if digits.size > 1 and digits[0] == '0' { none } else { digits.parse_size_clamped() }
}

fn two_digits(digits: Str) -> Size? {
  if digits.size == 2 { digits.parse_size_clamped() } else { none }
}
