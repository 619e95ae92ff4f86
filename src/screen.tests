// A script has a column for each second, in which < is a backspace, / is Enter, # is a gap, $ is a
// hang-up, and | is a second when the speaker presses nothing.
pub fn events_of(script: Str) -> List<Event> {
  var events = List<Event>()
  for number, c in script.char_list() {
    at = number * 1000
    key: Key = match c {
      '|' => continue
      '#' => {
        events.push(:gap(Gap { first: number, end: number + 1 }, at))
        continue
      }
      '<' => :backspace
      '/' => :enter
      '$' => :hang_up
      else => :character("{c}")
    }

    events.push(:keystroke(Keystroke { number, at, key }))
  }

  events
}

fn shown(script: Str) -> Text {
  var text = ""
  for piece in replay(events_of(script), (_, _) => false) {
    match piece.symbol {
      :character(character) => text.add(character)
      :line_break => text.add("/")
      :mark(_) => text.add("#")
    }
  }

  text
}

test "a backspace erases one character or line break" {
  expect shown("helo<lo") == "hello"
  expect shown("café<e") == "cafe"
  expect shown("a/<b") == "ab"
}

test "a backspace with nothing to erase does nothing" {
  expect shown("<<a") == "a"
  expect shown("a<<<bc") == "bc"
}

test "a backspace stops at a mark" {
  expect shown("ab#cd<<<<<e") == "ab#e"
  expect shown("#<") == "#"
  expect shown("a#<#<") == "a##"
}

test "a correction takes over the pause of what it replaces" {
  pieces = replay(
    [
      :keystroke(Keystroke { number: 0, at: 0, key: :enter }),
      :keystroke(Keystroke { number: 1, at: 9000, key: :character("a") }),
      :keystroke(Keystroke { number: 2, at: 9100, key: :backspace }),
      :keystroke(Keystroke { number: 3, at: 9200, key: :character("b") }),
      :keystroke(Keystroke { number: 4, at: 9300, key: :character("x") }),
      :keystroke(Keystroke { number: 5, at: 60_000, key: :backspace }),
      :keystroke(Keystroke { number: 6, at: 60_200, key: :character("c") }),
    ],
    (_, _) => false,
  )

  expect pieces.map(piece => piece.pause.ms) == [0, 9000, 200]
}

table Press | written: Str {
  letter    | "a"
  space     | " "
  wide      | "\u{3000}"
  enter     | "/"
  backspace | "<"
  gap       | "#"
}

test "a correction only ever takes the time of something to read" (presses: List<Press>) {
  script = presses.map(press => press.written).join("")
  for size in 0..=presses.size {
    for piece in replay(events_of(script)[..size], (_, _) => false) {
      if piece.first_at != piece.at { expect presses[piece.first_at / 1000] == :letter }
    }
  }
}

test "a hang-up doesn't begin or end a pause" {
  expect replay(events_of("a$b"), (_, _) => false).map(piece => piece.pause.ms) == [0, 2000]
}
