// The time that's given to `--until`, which is written just as a heading shows it.
import ./keys { Millis }
import ./transcript

const latest_key_ms: Millis = (1 << 53) - 1

// `last` is the latest time at which a key counts.
pub type Until { pub readonly written: Text, pub readonly last: Millis }

pub Until is Shown {
  fn text(self) -> Text { @written }
}

pub Until is FromText {
  misfit = "must be a time as a heading shows it, such as 0:08 or 1:02:03"

  fn read(text: Str) -> Until? { parse(text) }
}

fn parse(text: Str) -> Until? {
  // The time is just as a heading shows it, and keys count to the very end of that second.
  claim if result is some(given) { given.written == text }
  claim if result is some(given) and given.last < latest_key_ms {
    text == transcript.elapsed(given.last) and given.last % 1000 == 999
  }

  // Only a time of some 285,000 years or more takes every key that there could be.
  claim if result is some(given) and given.last == latest_key_ms {
    value_of_digits(text.parts(':')[0], 10) >= 2_501_999_792
  }

  (hours, minutes, seconds) = match text.split(':').list() {
    [m, ss] => (0, try unpadded(m), try two_digits(ss))
    [h, mm, ss] if h != "0" => (try unpadded(h), try two_digits(mm), try two_digits(ss))
    else => return none
  }

  if minutes >= 60 or seconds >= 60 { return none }

  // The hours have no limit. Any time that's later than a key can be takes all of the keys.
  last = ((i128(hours) * 60 + minutes) * 60 + seconds) * 1000 + 999
  proof fields_are_shown(last, hours, minutes, seconds)
  proof parts_rejoin(text, text.parts(':'), ":")
  prove if hours == 0 { text == decimal(minutes) + ":" + zero_padded(seconds, 2) }
  prove if 0 < hours < Size.largest() {
    text == decimal(hours) + ":" + zero_padded(minutes, 2) + ":" + zero_padded(seconds, 2)
  }

  Until { written: text, last: Millis(min(last, latest_key_ms)) }
}

fn unpadded(digits: Str) -> Size? {
  claim if result is some(n) and n < Size.largest() { digits == decimal(n) } by {
    one_decimal(digits)
  }

  if digits.size > 1 and digits[0] == '0' { none } else { digits.parse_size_clamped() }
}

fn two_digits(digits: Str) -> Size? {
  claim if result is some(n) { digits == zero_padded(n, 2) }

  if digits.size == 2 { digits.parse_size_clamped() } else { none }
}

proof fn fields_are_shown(ms: Int, hours: Size, minutes: Size, seconds: Size) {
  require minutes < 60, seconds < 60, ms == ((hours * 60 + minutes) * 60 + seconds) * 1000 + 999
  claim ms / 3_600_000 == hours and ms % 3_600_000 / 60_000 == minutes
  claim ms % 60_000 / 1000 == seconds
}
