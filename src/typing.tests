import ./tests/helpers/typist

fn read_all(text: Str) -> Map<Name, List<Keystroke>> {
  var reader = Reader.new()
  for line in text.lines() { reader.add_line(line) }
  reader.finish()
}

fn times_of(text: Str) -> List<Int> { read_all(text)["Ann"].map(keystroke => keystroke.at) }

test "each speaker's keys are numbered, and end with a hang-up" {
  typing = read_all("# A comment\n1 Ann: a\n\n0.25 Aunt Zoë: :\n2 Ann: \\b\n")
  expect typing.keys() == ["Ann", "Aunt Zoë"]
  expect typing["Ann"] == [
    Keystroke { number: 0, at: 1000, key: :character("a") },
    Keystroke { number: 1, at: 2000, key: :backspace },
    Keystroke { number: 2, at: 2000, key: :hang_up },
  ]

  expect typing["Aunt Zoë"][0] == Keystroke { number: 0, at: 250, key: :character(":") }
}

test "keys are spread over a range of time" {
  expect times_of("1-2 Ann: abcd") == [1000, 1333, 1666, 2000, 2000]
  expect times_of("1-2 Ann: a") == [1000, 1000]
  expect times_of("1 Ann: ab") == [1000, 1000, 1000]
  expect times_of("0-9007199254740.991 Ann: abc")[1] == (1 << 52) - 1
}

test "escapes, spaces and emoji are one key each" {
  expect parse_keys(`\b\n\s\\n 👍🏽`) == [
    :backspace,
    :enter,
    :character(" "),
    :character("\\"),
    :character("n"),
    :character(" "),
    :character("👍🏽"),
  ]
}

test "a wrong line is refused" {
  expect read_all(each("hello", "1 Ann", "1 Ann:a", "1 Ann: ")) fails :bad_form
  expect read_all("{each("x", "-1", "1-", "0.0001", "9007199254741")} Ann: a") fails :bad_time
  expect read_all(each("1 : a", "1  Ann: a")) fails :bad_name
  expect read_all(each(`1 Ann: \x`, `1 Ann: a\`, `1 Ann: \é`)) fails :bad_escape
  expect read_all("1 Ann: \u{1b}[2K") fails :control_character
  expect read_all(each("2-1 Ann: a", "1-3 Ann: ab\n2 Ann: c")) fails :time_goes_back
}

test "a line that isn't UTF-8 is refused" {
  var reader = Reader.new()
  expect reader.add_line([0xff]) fails :not_utf8
}

test "any lines of emoji, accents, escapes and ranges are read as they were typed" (
  lines: List<typist.Line>,
) {
  typed = typist.type_out(lines)
  expect read_all(typed.text).map((name, keystrokes) => ("{name}", keystrokes))
    == typed.keystrokes.map((name, keystrokes) => (name, keystrokes))
}

// Only the typing with a slip in it may be refused, and neither may have another speaker.
fn expect_no_new_speaker(slipped: Str, typed: typist.Typed) {
  typing = read_all(slipped) catch _ {
    expect slipped != typed.text
    return
  }

  expect typing.keys().map(name => "{name}") == typed.keystrokes.keys()
}

const dashes: List<Text> = ["-", "‐", "‑", "‒", "–", "—", "―", "−"]

test "however a range is spaced, with any dash, its line is refused or is the right speaker's" (
  line: typist.Line,
) {
  typed = typist.type_out([typist.Line { ..line, range: line.range else 0 }])
  (before, after) = (each("", " ", "  "), each("", " ", "  "))
  for dash in dashes {
    expect_no_new_speaker(typed.text.replace("-", "{before}{dash}{after}"), typed)
  }
}

test "however a name's colon is spaced, its line is refused or is the right speaker's" (
  line: typist.Line,
) {
  typed = typist.type_out([typist.Line { ..line, has_comment: false }])
  (start, some(pressed)) = typed.text.cut_text(": ") else panic("the line has a name")
  for colon in [":", "::", ":: ", " :", " : "] {
    // The keys may have a colon and a space of their own.
    for more in ["", ": a"] {
      expect_no_new_speaker("{start}{colon}{pressed.trim_suffix("\n")}{more}", typed)
    }
  }
}

test "a name may have a dash inside it, or begin with a dash's neighbor in Unicode" {
  name = each("Mary{each(dashes)}Jo", "\u{2016}A", "\u{2211}A", "\u{2213}A")
  expect read_all("1 {name}: a").keys() == [name]
}
