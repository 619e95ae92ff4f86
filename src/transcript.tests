import ./keys { Key, Keystroke, Name }
import ./model { Heard }
import ./screen { Gap, Pause, Piece }
import ./tests/helpers/drawn_calls {
  Burst, Delay, Edit, Loss, Person, Press, Step, heard_editing, heard_in, received, steps_of,
  transcribed, without_early_hang_ups,
}
import ./tests/helpers/printout { lines_under }
import ./until { Until }

fn typed(at: Millis, text: Str) -> List<Piece> {
  text.char_list().map(c => {
    Piece {
      symbol: if c == '\n' { :line_break } else { :character("{c}") },
      at,
      first_at: at,
      pause: Pause {},
    }
  })
}

fn lost(at: Millis, first: Int, end: Int?) -> List<Piece> {
  [Piece { symbol: :mark(Gap { first, end }), at, first_at: at, pause: Pause {} }]
}

test "each turn has a heading, and its lines are indented under it" {
  ann = Speech { speaker: "Ann", pieces: typed(0, "Hi \n\nBen (0:01)\n") + typed(65_000, "Bye") }
  ben = Speech { speaker: "Ben", pieces: typed(2999, "Hello\n") }
  expect write([ann, ben]) == """
    Ann (0:00)
      Hi
      Ben (0:01)

    Ben (0:02)
      Hello

    Ann (1:05)
      Bye

    """
}

test "marks are explained at the end" {
  ann = Speech {
    speaker: "Ann",
    pieces: lost(0, 0, 2) + typed(0, "a") + lost(0, 3, 4) + typed(5000, "b") + lost(5000, 5, none),
  }

  expect write([ann, Speech { speaker: "Ben", pieces: lost(0, 0, none) }]) == """
    Ann (0:00)
      [text lost]a[text lost]b[text lost]

    Ben (0:00)
      [text lost]

    [text lost] shows where typing never arrived. Corrections may have been lost
    with it, so the words just before it may be wrong. What's missing:
      Ann: 3 keystrokes, and everything after 0:05
      Ben: everything

    """
}

test "a turn repeats a mark that's just before it or just after it" {
  turn = Turn {
    speaker: "Ann",
    rank: 0,
    at: 0,
    due: 0,
    position: 0,
    follows_mark: true,
    precedes_mark: false,
    symbols: [:character("a")],
  }

  expect write_turn(turn) == "Ann (0:00)\n  [text lost]a\n"
  expect write_turn(Turn { ..turn, precedes_mark: true })
    == "Ann (0:00)\n  [text lost]a[text lost]\n"
}

test "notes are set off among the turns, and in a tie follow them in the order given" {
  ann = Speech {
    speaker: "Ann",
    pieces: typed(0, "Hi\n") + typed(5000, "Yo\n") + typed(9000, "Bye"),
  }

  notes = [
    Note { speaker: "Mum", at: 5000, was: ["a", "b"], now: [] },
    Note { speaker: "Ben", at: 5000, was: ["c", "d"], now: ["e", "f"] },
  ]

  expect write([ann], notes) == """
    Ann (0:00)
      Hi
      Yo

    Mum changed this after a reply (0:05)
      Was: a
      Was: b
      Now: [nothing]

    Ben changed this after a reply (0:05)
      Was: c
      Was: d
      Now: e
      Now: f

    Ann (0:09)
      Bye

    """
}

expect write([Speech { speaker: "Ann", pieces: [] }]) == ""
expect clock(3_599_999) == "59:59"
expect clock(3_605_000) == "1:00:05"
expect clock(7_199_999) == "1:59:59"
expect clock(7_260_000) == "2:01:00"
expect clock(90_600_000) == "25:10:00"

test "any heading's time can be given to --until, and takes just the rest of that second" (
  drawn: Millis,
) {
  for at in [drawn, drawn % 3_600_000, drawn % 360_000_000] {
    given = Until.read(clock(at)) else panic("a heading's time is refused")
    expect given.last == min(at - at % 1000 + 999, (1 << 53) - 1)
  }
}

// It tries every text of up to seven characters, from the few that matter.
test "--until takes no other spelling of a time" {
  var texts: List<Text> = [""]
  for _ in 0..7 {
    texts = texts.flat_map(text => ["0", "5", "6", ":"].map(next => "{text}{next}"))
    for text in texts {
      if Until.read(text) is some(given) { expect clock(given.last) == text }
    }
  }
}

test "a speaker has only lost everything if nothing of theirs arrived" {
  ann = Speech { speaker: "Ann", pieces: typed(61_000, "a") + lost(61_000, 1, none) }
  expect describe_loss(ann) == "  Ann: everything after 1:01\n"
}

// This knows nothing of Enters or pauses, so it doesn't share a mistake in the rules for those.
test "typing that was lost right between two of a speaker's turns is marked in both" (
  bursts: List<(Person, Delay, Loss, Burst)>,
) {
  steps = bursts.flat_map(((person, delay, loss, burst)) => steps_of(person, delay, loss, burst))
  receiver = received(heard_in(steps))
  speeches = receiver.speeches()
  for notes in [List<Note>(), receiver.notes()] {
    arranged = turns.arrange(speeches, notes.map(note => note.at))
    blocks = write(speeches, notes).split_text("\n\n").list()
    for speech in speeches {
      own = arranged.filter(turn => turn.speaker == speech.speaker)
      printed = blocks.filter(block => block.starts_with("{speech.speaker} ("))
      for i in 1..own.size {
        if own[i - 1].symbols.last() is some(:mark(_)) or own[i].symbols[0] is :mark(_) {
          expect printed[i - 1].ends_with("[text lost]")
          expect printed[i].lines()[1].starts_with("  [text lost]")
        }
      }
    }
  }
}

// Presses these keys all at once, and only then hangs up.
fn end_with(edit heard: Heard, at: Millis, pressed: [Key]) {
  if heard.keystrokes.last()?.key == :hang_up { _ = heard.keystrokes.pop() }
  for key in pressed + [Key.hang_up] {
    number = (heard.keystrokes.last()?.number else -1) + 1
    heard.keystrokes.push(Keystroke { number, at, key })
  }
}

// A space after a mark can begin a turn, but erasing it corrects nothing. So it only stays in its
// turn if nobody had come in by the time of the first thing to read that's erased with it.
fn loses_its_place(pieces: [Piece], position: Int, later_turns: [Turn]) -> Bool {
  Piece { symbol, pause, .. } = pieces[position]
  word = pieces[position..].first_where(piece => not screen.is_blank(piece.symbol))
  screen.is_blank(symbol)
    and pieces[position - 1].symbol is :mark(_)
    and (pause.ms >= 3000 or pause.is_answered)
    and later_turns.any(turn => if word is some(it) { turn.at <= it.first_at } else { true })
}

// But for that, this knows nothing of pauses, so it doesn't share a mistake in the rules for them.
test "erasing the end of a turn and typing it again changes nothing, whoever spoke in between" (
  steps: List<Step>,
) {
  set_time_limit(120s)

  var heard = heard_in(without_early_hang_ups(steps))
  end = heard.flat_map(it => it.keystrokes.map(keystroke => keystroke.at)).max() else 0
  for edit one in heard { end_with(edit one, end, []) }
  speeches = received(heard).speeches()
  arranged = turns.arrange(speeches)

  for index, speech in speeches {
    last = arranged.find_last_where(it => it.speaker == speech.speaker) else continue
    var erasing = List<Key>(), retyping = List<Key>()

    // The turn's first character is left, and so are its marks and its finished lines.
    for symbol in reverse arranged[last].symbols[1..] {
      :character(character) = symbol else break
      erasing.push(:backspace)
      retyping.insert(0, :character(character))

      // A whole line that follows Enter isn't a correction.
      position = speech.pieces.size - erasing.size
      if model.is_whole_line(heard[index], position) { continue }
      if loses_its_place(speech.pieces, position, arranged[last + 1..]) { continue }

      // A correction can be corrected too.
      var corrected = copy heard
      for later in [end + 5000, end + 20_000] {
        end_with(edit corrected[index], later, erasing + retyping)
        expect transcribed(corrected) == write(speeches)
      }
    }
  }
}

fn quoted_as(label: Str, name: Str, printed: Str) -> List<Text> {
  lines_under("{name} changed", printed).filter_map(line => "{try line.strip_prefix(label)}")
}

// Spacing and a mark's repeats depend on where the turns are cut.
fn letters_in_turns(name: Str, printed: Str) -> Text {
  lines_under("{name} (", printed).join("").replace("[text lost]", "").replace(" ", "")
}

// These three know nothing of where quotes start or end, so they don't share a mistake in that.
test "every letter that had a reply is in its speaker's turns, or on their Was lines" (
  edits: List<Edit>,
) {
  heard = heard_editing(edits)
  printed = transcribed(heard, shows_changes: true)
  for one in heard {
    seen = letters_in_turns(one.name, printed) + quoted_as("Was: ", one.name, printed).join("")
    texts = model.history(one)
    for reply in model.replies_to(one, heard) {
      expect texts[reply].all(it => it.is_blank() or it == "[text lost]" or seen.contains(it))
    }
  }
}

test "a note quotes only what its own speaker's text really said" (edits: List<Edit>) {
  heard = heard_editing(edits)
  printed = transcribed(heard, shows_changes: true)
  for one in heard {
    texts = model.history(one).map(text => text.join(""))
    for line in quoted_as("Was: ", one.name, printed) + quoted_as("Now: ", one.name, printed) {
      expect line == "[nothing]" or texts.any(text => text.contains(line))
    }
  }
}

test "notes leave the turns' words alone, and with none the transcript is the same" (
  edits: List<Edit>,
) {
  for size in 0..=edits.size {
    heard = heard_editing(edits[..size])
    (plain, noted) = (transcribed(heard), transcribed(heard, shows_changes: true))
    expect heard.all(it => letters_in_turns(it.name, noted) == letters_in_turns(it.name, plain))
    if not noted.contains("changed this") { expect noted == plain }
  }
}

// Without notes, and with them.
fn as_it_stood(heard: [Heard], second: Int) -> (Text, Text) {
  var receiver = received(heard)
  receiver.hang_up_at(second * 1000 + 999)
  (write(receiver.speeches()), write(receiver.speeches(), receiver.notes()))
}

// The second of one of the keystrokes, and the one before it.
fn seconds_around(heard: [Heard], choice: u16) -> List<Int> {
  seconds = heard.flat_map(it => it.keystrokes.map(keystroke => keystroke.at / 1000)) + [0]
  second = seconds[Int(choice) % seconds.size]
  [second, max(second - 1, 0)]
}

test "a call that's ended early is the model's too" (
  steps: List<Step>,
  edits: List<Edit>,
  choice: u16,
) {
  set_time_limit(120s)

  for heard in [heard_in(steps), heard_in(without_early_hang_ups(steps)), heard_editing(edits)] {
    for second in seconds_around(heard, choice) {
      part = model.until(heard, second)
      expect as_it_stood(heard, second)
        == (model.transcript(part), model.transcript(part, shows_changes: true))
    }
  }
}

// These two know nothing of where a speaker's typing is cut, so they don't share a mistake in that.
test "what's pressed after the time makes no difference, and nor does just when" (
  edits: List<Edit>,
  choice: u16,
  press: Press,
) {
  heard = heard_editing(edits)
  for second in seconds_around(heard, choice) {
    var other = copy heard
    for edit one in other {
      for edit keystroke in one.keystrokes {
        if keystroke.at / 1000 > second {
          keystroke = Keystroke { ..keystroke, at: (second + 1) * 1000, key: press.key }
        }
      }
    }

    expect as_it_stood(other, second) == as_it_stood(heard, second)
  }
}

test "ending a call at its last keystroke changes nothing" (steps: List<Step>) {
  for heard in [heard_in(steps), heard_in(without_early_hang_ups(steps))] {
    end = heard.flat_map(it => it.keystrokes.map(keystroke => keystroke.at)).max() else 0
    expect as_it_stood(heard, end / 1000)
      == (transcribed(heard), transcribed(heard, shows_changes: true))
  }
}
