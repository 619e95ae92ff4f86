import ./screen { Gap, Pause, Piece }

fn typed(at: Millis, text: Str) -> List<Piece> {
  text.char_list().map(c => {
    Piece { symbol: if c == '\n' { :line_break } else { :character("{c}") }, at, pause: Pause {} }
  })
}

fn lost(at: Millis, first: Int, end: Int?) -> List<Piece> {
  [Piece { symbol: :mark(Gap { first, end }), at, pause: Pause {} }]
}

test "each turn has a heading, and its lines are indented under it" {
  ann = Speech { speaker: "Ann", pieces: typed(0, "Hi \n\nBen (0:01)\n") + typed(65_000, "Bye") }
  ben = Speech { speaker: "Ben", pieces: typed(2999, "Hello\n") }
  expect write([ann, ben]) == """
    Ann (0:00)
      Hi
      Ben (0:01)

    Ben (0:02)
      Hello

    Ann (1:05)
      Bye

    """
}

test "marks are explained at the end" {
  ann = Speech {
    speaker: "Ann",
    pieces: lost(0, 0, 2) + typed(0, "a") + lost(0, 3, 4) + typed(5000, "b") + lost(5000, 5, none),
  }

  expect write([ann, Speech { speaker: "Ben", pieces: lost(0, 0, none) }]) == """
    Ann (0:00)
      [text lost]a[text lost]b[text lost]

    Ben (0:00)
      [text lost]

    [text lost] shows where typing never arrived. Corrections may have been lost
    with it, so the words just before it may be wrong. What's missing:
      Ann: 3 keystrokes, and everything after 0:05
      Ben: everything

    """
}

test "a turn that follows a mark repeats it" {
  turn = Turn { speaker: "Ann", at: 0, position: 0, follows_mark: true, symbols: [:character("a")] }
  expect write_turn(turn) == "Ann (0:00)\n  [text lost]a\n"
}

expect write([Speech { speaker: "Ann", pieces: [] }]) == ""
expect clock(3_599_999) == "59:59"
expect clock(3_605_000) == "1:00:05"
