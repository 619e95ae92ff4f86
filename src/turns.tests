import ./pauses { Pause }
import ./screen { Gap }

// A script has a column for each second, in which _ is no key, / is Enter and # is a mark.
fn speech(speaker: Name, script: Str) -> Speech {
  var pieces = List<Piece>(), last_at = 0
  for second, c in script.char_list() {
    at = second * 1000
    match c {
      '_' => {}
      '#' => pieces.push(Piece {
        symbol: :mark(Gap { first: 0, end: 1 }),
        at,
        first_at: at,
        pause: Pause {},
      })
      else => {
        symbol: Symbol = if c == '/' { :line_break } else { :character("{c}") }
        pieces.push(Piece { symbol, at, first_at: at, pause: Pause { ms: at - last_at } })
        last_at = at
      }
    }
  }

  Speech { speaker, pieces }
}

fn outline(turn: Turn) -> Text {
  var text = "{turn.speaker}{if turn.follows_mark { "#" } else { "" }}:"
  for symbol in turn.symbols {
    match symbol {
      :character(character) => text.add(character)
      :line_break => text.add("/")
      :mark(_) => text.add("#")
    }
  }

  if turn.precedes_mark { text.add("+#") }
  text
}

fn turns_of(a: Str, b: Str) -> List<Text> {
  arrange([speech("A", a), speech("B", b)]).map(turn => outline(turn))
}

test "people who type at once each keep their words together" {
  expect turns_of("hello there", "_good day") == ["A:hello there", "B:good day"]
  expect turns_of("_hello", "hi") == ["B:hi", "A:hello"]
  expect turns_of("hello", "hi") == ["A:hello", "B:hi"]
}

test "another speaker comes in after Enter" {
  expect turns_of("hi/bye", "_yo") == ["A:hi/", "B:yo", "A:bye"]
}

test "another speaker comes in at a pause, which has to be longer inside a word" {
  expect turns_of("hi _bye", "_yo") == ["A:hi bye", "B:yo"]
  expect turns_of("hi __bye", "_yo") == ["A:hi ", "B:yo", "A:bye"]
  expect turns_of("hi?__bye", "_yo") == ["A:hi?", "B:yo", "A:bye"]
  expect turns_of("hi__ bye", "_yo") == ["A:hi ", "B:yo", "A:bye"]
  expect turns_of("hi________bye", "_yo") == ["A:hibye", "B:yo"]
  expect turns_of("hi_________bye", "_yo") == ["A:hi", "B:yo", "A:bye"]
}

// Whether B, who began a second after A, comes in before A's last key, if that follows a pause.
fn comes_in(script: Str, pause_ms: Int) -> Bool {
  var a = speech("A", script)
  a.pieces[script.char_count() - 1].pause.ms = pause_ms
  arrange([a, speech("B", "_yo")]).size == 3
}

test "a pause between words has to last 3 seconds, to the millisecond" {
  script = each("hi b", "hi\u{3000}b", "hi.b", "hi?b", "hi!b", "hi。b", "hi？b", "hi！b", "hi#b")
  expect not comes_in(script, 2999)
  expect comes_in(script, 3000)
}

test "a pause inside a word has to last 10 seconds, to the millisecond" {
  script = each("hib", "hi,b", "hi'b", "hi❤b", "hi?")
  expect not comes_in(script, 9999)
  expect comes_in(script, 10_000)
}

test "a turn goes on if nobody else comes in" {
  expect turns_of("hi/____________bye", "") == ["A:hi/bye"]
}

test "stray spaces and Enters make no turn" {
  expect turns_of("hi/______bye", "____ /") == ["A:hi/bye"]
  expect turns_of("hi/______ /", "____yo") == ["A:hi/ /", "B:yo"]
}

test "a mark between two turns touches both" {
  expect turns_of("hi______#ye", "___yo") == ["A:hi#", "B:yo", "A#:ye"]
  expect turns_of("hi______#/", "___yo") == ["A:hi#", "B:yo", "A#:/"]
  expect turns_of("hi/_____#ye", "___yo") == ["A:hi/+#", "B:yo", "A:#ye"]
}

test "a mark isn't repeated above a speaker's first turn, or if nobody came in" {
  expect turns_of("_____#ye", "yo") == ["B:yo", "A:#ye"]
  expect turns_of("hi/_____#ye", "") == ["A:hi/#ye"]
  expect turns_of("hi/#a/____bye", "_______yo") == ["A:hi/#a/", "B:yo", "A:bye"]
}

test "words stay in order if a clock goes back" {
  var ann = speech("A", "__a/b")
  ann.pieces[2] = Piece { ..ann.pieces[2], at: 0, first_at: 0 }
  expect arrange([ann]).map(turn => outline(turn)) == ["A:a/b"]
}

fn turns_around(note_at: Millis, a: Speech) -> List<Text> {
  arrange([a], [note_at]).map(turn => outline(turn))
}

test "a note comes in only where someone else's turn could" {
  expect turns_around(1000, speech("A", "hi/bye")) == ["A:hi/", "A:bye"]
  expect turns_around(1000, speech("A", "hi bye")) == ["A:hi bye"]
}

test "a mark is repeated where a note comes in" {
  expect turns_around(1000, speech("A", "hi/#ye")) == ["A:hi/+#", "A:#ye"]
}

test "a note loses a tie with a turn" {
  a = speech("A", "_hi/bye")
  expect turns_around(each(1000, 3999), a) == ["A:hi/", "A:bye"]
  expect turns_around(each(999, 4000), a) == ["A:hi/bye"]
}

test "a correction stays in its turn, unless the note had come before the erased text" {
  var a = speech("A", "hi __x")
  a.pieces[3].at = 9000
  expect turns_around(5000, a) == ["A:hi x"]
  expect turns_around(4999, a) == ["A:hi ", "A:x"]
}
