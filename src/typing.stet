// Reads timed typing, which has lines such as `1.5 Ann: H` or `2-4.5 Ann: Helo\blo\n`.
import unicode
import ./keys { Character, Key, Keystroke, Millis, Name }

type Seconds = Decimal(3)

pub table Problem   | message: LogLine {
  not_utf8          | "the line isn't UTF-8"
  bad_form          | "expected a time, a name and keys, as in `1.5 Ann: Hello`"
  bad_time          | "expected seconds with up to three decimals, as in `1.5` or `1.5-4`"
  bad_name          | "a name can't be empty, or have control characters or spaces around it"
  dash_begins_name  | "a name can't begin with -, and a range has no spaces, as in `1-4`"
  colon_in_name     | "a name can't contain a colon, and is followed by a colon and a space"
  bad_escape        | "a backslash has to be followed by b, n, s or another backslash"
  control_character | "control characters can't be typed (write \\b for Backspace, \\n for Enter)"
  time_goes_back    | "this speaker's time goes backward"
}

pub type Reader { by_speaker: Map<Name, List<Keystroke>> }
  claim every _, keystrokes in @by_speaker { keys.is_as_typed(keystrokes) }

pub fn Reader.new() -> Reader { Reader { by_speaker: Map() } }

pub fn Reader.add_line(edit self, bytes: [u8]) {
  line = bytes.utf8() else fail Problem.not_utf8
  if line.is_blank() or line.starts_with("#") { return }
  (times, some(rest)) = line.cut(' ') else fail Problem.bad_form
  (name, some(text)) = rest.cut_text(": ") else fail Problem.bad_form
  if text.is_empty() { fail Problem.bad_form }
  (start, end) = parse_times(times)
  speaker = Name.of(name) else fail Problem.bad_name

  // These aren't part of Name's rule, since saved calls with such names still have to open.
  if begins_with_dash(speaker) { fail Problem.dash_begins_name }
  if speaker.has(':') { fail Problem.colon_in_name }
  pressed = parse_keys(text)

  edit keystrokes = @by_speaker.get_or_insert(speaker, [])
  if keystrokes.last() is some(last) and start < last.at { fail Problem.time_goes_back }
  spec before = keystrokes
  for index, key in pressed {
    invariant keys.is_as_typed(keystrokes) and keystrokes.size == before.size + index
    invariant if keystrokes.last() is some(last) {
      if index == 0 {
        last.at <= start
      } else {
        last.at == start + (end - start) * (index - 1) / max(pressed.size - 1, 1)
      }
    }

    at = spread(start, end, index, pressed.size)
    keystrokes.push(Keystroke { number: keystrokes.size, at, key })
  }
}

// A speaker hangs up at the time of their last keystroke, so that both travel in the same packets.
// The hang-up is then never lost on its own, which would leave a mark where no text is missing.
pub fn Reader.finish(take self) -> Map<Name, List<Keystroke>> {
  claim every _, keystrokes in result { keys.is_as_typed(keystrokes) }

  for _, edit keystrokes in @by_speaker {
    last = keystrokes.last() else panic("every line has a key")
    keystrokes.push(Keystroke { number: keystrokes.size, at: last.at, key: :hang_up })
  }

  @by_speaker
}

// A word processor may turn a hyphen into another dash, or a minus sign.
fn begins_with_dash(name: Str) -> Bool {
  name.chars.first() is some('-' | '\u{2010}'..='\u{2015}' | '\u{2212}')
}

// Spaces `count` keys evenly, with the first at `start` and the last at `end`.
fn spread(start: Millis, end: Millis, index: Size, count: Size) -> Millis {
  require start <= end, index < count
  claim result == start + (end - start) * index / max(count - 1, 1)

  if index == 0 { return start }
  start + ((end - start).mul_div(index, count - 1, :down) else panic("it's at most end - start"))
}

fn parse_times(text: Str) -> (Millis, Millis) {
  (first, second) = text.cut('-')
  start = parse_time(first) else fail Problem.bad_time
  end = parse_time(second else first) else fail Problem.bad_time
  if end < start { fail Problem.time_goes_back }
  (start, end)
}

fn parse_time(text: Str) -> Millis? { Millis.of((try Seconds.read(text)).units) }

fn parse_keys(text: Str) -> List<Key> {
  var pressed = List<Key>(), rest = text
  loop {
    (plain, after_backslash) = rest.cut('\\')
    for grapheme in unicode.graphemes(plain) {
      pressed.push(:character(Character.of(grapheme) else fail Problem.control_character))
    }

    escape = after_backslash else return pressed
    pressed.push(match escape.first_bytes(1) {
      "b" => :backspace
      "n" => :enter
      "s" => :character(" ")
      "\\" => :character("\\")
      else => fail Problem.bad_escape
    })

    rest = escape[1..]
  }
}
