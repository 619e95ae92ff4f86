// In a script, < is a backspace, / is Enter and ? is a gap. Keys are pressed a second apart.
fn events_of(script: Str) -> List<Event> {
  var events = List<Event>()
  for number, c in script.char_list() {
    at = number * 1000
    events.push(match c {
      '?' => :gap(Gap { first: number, end: number + 1 }, at)
      '<' => :keystroke(Keystroke { number, at, key: :backspace })
      '/' => :keystroke(Keystroke { number, at, key: :enter })
      else => :keystroke(Keystroke { number, at, key: :character("{c}") })
    })
  }

  events
}

fn shown(script: Str) -> Text {
  var text = ""
  for piece in replay(events_of(script), (_, _) => false) {
    match piece.symbol {
      :character(character) => text.add(character)
      :line_break => text.add("/")
      :mark(_) => text.add("?")
    }
  }

  text
}

test "a backspace erases one character or line break" {
  expect shown("helo<lo") == "hello"
  expect shown("café<e") == "cafe"
  expect shown("a/<b") == "ab"
}

test "a backspace with nothing to erase does nothing" {
  expect shown("<<a") == "a"
  expect shown("a<<<bc") == "bc"
}

test "a backspace stops at a mark" {
  expect shown("ab?cd<<<<<e") == "ab?e"
  expect shown("?<") == "?"
  expect shown("a?<?<") == "a??"
}

test "a correction takes over the pause of what it replaces" {
  pieces = replay(
    [
      :keystroke(Keystroke { number: 0, at: 0, key: :enter }),
      :keystroke(Keystroke { number: 1, at: 9000, key: :character("a") }),
      :keystroke(Keystroke { number: 2, at: 9100, key: :backspace }),
      :keystroke(Keystroke { number: 3, at: 9200, key: :character("b") }),
      :keystroke(Keystroke { number: 4, at: 9300, key: :character("x") }),
      :keystroke(Keystroke { number: 5, at: 60_000, key: :backspace }),
      :keystroke(Keystroke { number: 6, at: 60_200, key: :character("c") }),
    ],
    (_, _) => false,
  )

  expect pieces.map(piece => piece.pause.ms) == [0, 9000, 200]
}

table Press | written: Str {
  letter    | "a"
  space     | " "
  wide      | "\u{3000}"
  enter     | "/"
  backspace | "<"
  gap       | "?"
}

test "a correction only ever takes the time of something to read" (presses: List<Press>) {
  script = presses.map(press => press.written).join("")
  for size in 0..=presses.size {
    for piece in replay(events_of(script)[..size], (_, _) => false) {
      if piece.first_at != piece.at { expect presses[piece.first_at / 1000] == :letter }
    }
  }
}

test "a hang-up doesn't begin or end a pause" {
  var events = events_of("a_b")
  events[1] = :keystroke(Keystroke { number: 1, at: 1000, key: :hang_up })
  expect replay(events, (_, _) => false).map(piece => piece.pause.ms) == [0, 2000]
}
