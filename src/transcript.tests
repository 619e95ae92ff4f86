import ./pauses { Pause }

fn typed(at: Millis, text: Str) -> List<Piece> {
  text.char_list().map(c => {
    Piece {
      symbol: if c == '\n' { :line_break } else { :character("{c}") },
      at,
      first_at: at,
      pause: Pause {},
    }
  })
}

fn lost(at: Millis, first: Int, end: Int?) -> List<Piece> {
  [Piece { symbol: :mark(Gap { first, end }), at, first_at: at, pause: Pause {} }]
}

test "each turn has a heading, and its lines are indented under it" {
  ann = Speech { speaker: "Ann", pieces: typed(0, "Hi \n\nBen (0:01)\n") + typed(65_000, "Bye") }
  ben = Speech { speaker: "Ben", pieces: typed(2999, "Hello\n") }
  expect write([ann, ben]) == """
    Ann (0:00)
      Hi
      Ben (0:01)

    Ben (0:02)
      Hello

    Ann (1:05)
      Bye

    """
}

test "marks are explained at the end" {
  ann = Speech {
    speaker: "Ann",
    pieces: lost(0, 0, 2) + typed(0, "a") + lost(0, 3, 4) + typed(5000, "b") + lost(5000, 5, none),
  }

  expect write([ann, Speech { speaker: "Ben", pieces: lost(0, 0, none) }]) == """
    Ann (0:00)
      [text lost]a[text lost]b[text lost]

    Ben (0:00)
      [text lost]

    [text lost] shows where typing never arrived. Corrections may have been lost
    with it, so the words just before it may be wrong. What's missing:
      Ann: 3 keystrokes, and everything after 0:05
      Ben: everything

    """
}

test "a speaker has only lost everything if nothing of theirs arrived" {
  ann = Speech { speaker: "Ann", pieces: typed(61_000, "a") + lost(61_000, 1, none) }
  expect describe_loss(ann) == "  Ann: everything after 1:01\n"
}

test "a turn repeats a mark that's just before it or just after it" {
  turn = Turn {
    speaker: "Ann",
    rank: 0,
    at: 0,
    first_at: 0,
    position: 0,
    follows_mark: true,
    precedes_mark: false,
    symbols: [:character("a")],
  }

  expect write_turn(turn) == "Ann (0:00)\n  [text lost]a\n"
  expect write_turn(Turn { ..turn, precedes_mark: true })
    == "Ann (0:00)\n  [text lost]a[text lost]\n"
}

test "notes are set off among the turns, and in a tie follow them in the order given" {
  ann = Speech {
    speaker: "Ann",
    pieces: typed(0, "Hi\n") + typed(5000, "Yo\n") + typed(9000, "Bye"),
  }

  notes = [
    Note { speaker: "Mum", at: 5000, was: ["a", "b"], now: [] },
    Note { speaker: "Ben", at: 5000, was: ["c", "d"], now: ["e", "f"] },
  ]

  expect write([ann], notes) == """
    Ann (0:00)
      Hi
      Yo

    Mum changed this after a reply (0:05)
      Was: a
      Was: b
      Now: [nothing]

    Ben changed this after a reply (0:05)
      Was: c
      Was: d
      Now: e
      Now: f

    Ann (0:09)
      Bye

    """
}

expect write([Speech { speaker: "Ann", pieces: [] }]) == ""

expect clock(3_599_999) == "59:59"
expect clock(3_605_000) == "1:00:05"
expect clock(7_199_999) == "1:59:59"
expect clock(7_260_000) == "2:01:00"
expect clock(90_600_000) == "25:10:00"

// Lets until.tests try the times that a heading shows.
pub fn heading_time(at: Millis) -> Text { clock(at) }
