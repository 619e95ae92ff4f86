// Which turn holds what's typed after erasing (rules 8 and 15 in NOTES.md).
import server/scenarios { CommandResult }
import /src/keys { Key, Keystroke, Millis }
import /src/main { encoded, run_decode, transcript_of, with_tool }
import /src/model { Heard }
import /src/screen { Piece }
import /src/transcript
import /src/turns { Turn }
import ./helpers/drawn_calls { Step, heard_in, received, transcribed, without_early_hang_ups }
import ./helpers/network { with_outage }
import ./helpers/printout { missing }

// A correction stays in its turn.

test "a correction after an answered pause stays in the turn that it corrects" with scenarios {
  with_tool(() => {
    expect transcript_of(encoded([
      "0-2 Ann: Helli",
      `3-4 Edith: Hi\n`,
      `5-5.5 Ann: \bo`,
      "7-8 Edith: Yes",
      `9-10 Ann: V\bBye`,
    ])) == "Ann (0:00)\n  Hello\n\nEdith (0:03)\n  Hi\n  Yes\n\nAnn (0:09)\n  Bye\n"
  })
}

test "a correction stays in its turn, though someone could have come in just before the mistake"
    with scenarios {
  with_tool(() => {
    expect transcript_of(encoded([
      `0-2 Edith: Come at\s`,
      "5 Edith: 3",
      `7-9 Ann: See you then\n`,
      `11-11.5 Edith: \b4`,
    ])) == "Edith (0:00)\n  Come at 4\n\nAnn (0:07)\n  See you then\n"

    expect transcript_of(encoded([
      "0-2 Edith: cardi",
      "12 Edith: h",
      `12.2-13 Ann: ok\n`,
      `13.1-14 Edith: \bgan`,
    ])) == "Edith (0:00)\n  cardigan\n\nAnn (0:12)\n  ok\n"

    expect transcript_of(encoded([`0-4 Ann: Room\n13`, `6-8 Edith: Thanks\n`, `10-11 Ann: \b4`]))
      == "Ann (0:00)\n  Room\n  14\n\nEdith (0:06)\n  Thanks\n"
  })
}

test "what's typed after erasing is a new turn, if it corrects no turn that's left" with scenarios {
  with_tool(() => {
    // The whole turn is erased.
    expect transcript_of(encoded([
      "0-1 Ann: Hi",
      `2-3 Edith: When?\n`,
      "4 Ann: 3",
      `6-7 Edith: Or 4?\n`,
      `9 Ann: \b4`,
    ])) == "Ann (0:00)\n  Hi\n\nEdith (0:02)\n  When?\n  Or 4?\n\nAnn (0:09)\n  4\n"

    // There's an answered pause between erasing and typing again, or only a stray blank is erased.
    (start, reply) = each((`0-1 Ann: Hi\n3\b`, "4 Ann: 4"), (`0-1 Ann: Hi\n\n`, `4 Ann: \b4`))
    expect transcript_of(encoded(["{start}", `2-3 Edith: When?\n`, "{reply}"]))
      == "Ann (0:00)\n  Hi\n\nEdith (0:02)\n  When?\n\nAnn (0:04)\n  4\n"
  })
}

// Presses these keys all at once, and only then hangs up.
fn end_with(edit heard: Heard, at: Millis, pressed: [Key]) {
  if heard.keystrokes.last()?.key == :hang_up { _ = heard.keystrokes.pop() }
  for key in pressed + [Key.hang_up] {
    number = (heard.keystrokes.last()?.number else -1) + 1
    heard.keystrokes.push(Keystroke { number, at, key })
  }
}

// A space after a mark can begin a turn, but erasing it corrects nothing. So it only stays in its
// turn if nobody had come in by the time of the first thing to read that's erased with it.
fn loses_its_place(pieces: [Piece], position: Int, later_turns: [Turn]) -> Bool {
  Piece { symbol, pause, .. } = pieces[position]
  word = pieces[position..].first_where(piece => not screen.is_blank(piece.symbol))
  screen.is_blank(symbol)
    and pieces[position - 1].symbol is :mark(_)
    and (pause.ms >= 3000 or pause.is_answered)
    and later_turns.any(turn => if word is some(it) { turn.at <= it.first_at } else { true })
}

// But for that, this knows nothing of pauses, so it doesn't share a mistake in the rules for them.
test "erasing the end of a turn and typing it again changes nothing, whoever spoke in between" (
  steps: List<Step>,
) {
  set_time_limit(120s)

  var heard = heard_in(without_early_hang_ups(steps))
  end = heard.flat_map(it => it.keystrokes.map(keystroke => keystroke.at)).max() else 0
  for edit one in heard { end_with(edit one, end, []) }
  speeches = received(heard).speeches()
  arranged = turns.arrange(speeches)

  for index, speech in speeches {
    last = arranged.find_last_where(it => it.speaker == speech.speaker) else continue
    var erasing = List<Key>(), retyping = List<Key>()

    // The turn's first character is left, and so are its marks and its finished lines.
    for symbol in reverse arranged[last].symbols[1..] {
      :character(character) = symbol else break
      erasing.push(:backspace)
      retyping.insert(0, :character(character))

      // A whole line that follows Enter isn't a correction.
      position = speech.pieces.size - erasing.size
      if model.is_whole_line(heard[index], position) { continue }
      if loses_its_place(speech.pieces, position, arranged[last + 1..]) { continue }

      // A correction can be corrected too.
      var corrected = copy heard
      for later in [end + 5000, end + 20_000] {
        end_with(edit corrected[index], later, erasing + retyping)
        expect transcribed(corrected) == transcript.write(speeches)
      }
    }
  }
}

// What follows Enter is no correction.

test "an answer is printed below its question, though it begins by erasing a false start"
    with scenarios {
  with_tool(() => {
    // The second has one backspace too many, which erases the Enter.
    answer = each(`11-13 Edith: \bNo\n`, `10.5-12.5 Edith: \b\bNo\n`)
    expect transcript_of(encoded([
      `0-2 Ann: Did you sleep?\n`,
      `4-6 Edith: Yes\n`,
      "7 Edith: I",
      `7.5-9.5 Ann: Any pain?\n`,
      "{answer}",
    ])) == """
      Ann (0:00)
        Did you sleep?

      Edith (0:04)
        Yes

      Ann (0:07)
        Any pain?

      Edith (0:11)
        No

      """
  })
}

test "the place of an erased Enter outlasts any number of false starts" with scenarios {
  with_tool(() => {
    expect transcript_of(encoded([
      `4-6 Edith: Yes\n`,
      `7.5-9.5 Ann: Any pain?\n`,
      `11-16.5 Edith: Mo\b\b\bMo\b\bNo\n`,
      `18-19 Ann: Good\n`,
    ]))
      == "Edith (0:04)\n  Yes\n\nAnn (0:07)\n  Any pain?\n\n"
        + "Edith (0:15)\n  No\n\nAnn (0:18)\n  Good\n"
  })
}

test "a whole line that's retyped after someone came in moves below their turn" with scenarios {
  with_tool(() => {
    expect transcript_of(encoded([
      `0-2 Ann: Hi\n`,
      "3-6 Ann: Monday?",
      `8-9 Edith: Busy\n`,
      `10.5-17 Ann: \b\b\b\b\b\b\bFriday?`,
    ])) == "Ann (0:00)\n  Hi\n\nEdith (0:08)\n  Busy\n\nAnn (0:14)\n  Friday?\n"

    expect transcript_of(encoded([`0-4 Ann: Room\n3`, `6-8 Edith: Thanks\n`, `10-11 Ann: \b4`]))
      == "Ann (0:00)\n  Room\n\nEdith (0:06)\n  Thanks\n\nAnn (0:11)\n  4\n"
  })
}

test "an erased Enter leaves no trace if nobody came in, or if the words before it are corrected"
    with scenarios {
  with_tool(() => {
    expect transcript_of(encoded([
      `0-2 Edith: Come\n`,
      `3-6 Edith: \b at 3\n`,
      `8-9 Ann: See you\n`,
      `11-12.5 Edith: \b\b4\n`,
    ])) == "Edith (0:00)\n  Come at 4\n\nAnn (0:08)\n  See you\n"
  })
}

test "an erased Enter's place outlasts blanks, and ends when something to read before it is erased"
    with scenarios {
  with_tool(() => {
    start: List<Text> = [`0-2 Edith: Yes \n\n`, `2.5-3 Ann: Pain?\n`]
    expect transcript_of(encoded(start + [`3.5 Edith: \b\b\b\s`, "4 Edith: No"]))
      == "Edith (0:00)\n  Yes\n\nAnn (0:02)\n  Pain?\n\nEdith (0:04)\n  No\n"
    expect transcript_of(encoded(start + [`3.5 Edith: \b\b\b\bs\s`, "4 Edith: No"]))
      == "Edith (0:00)\n  Yes No\n\nAnn (0:02)\n  Pain?\n"
  })
}

// Nor is what follows a long pause, or the erasing of a space.

test "a correction has to begin within 3 seconds of the erasing" with scenarios {
  with_tool(() => {
    start: List<Text> = ["0 Edith: Hi", `20 Edith: I\b`, `20.5-22 Ann: Tea?\n`]
    expect transcript_of(encoded(start + ["22.999 Edith: !"]))
      == "Edith (0:00)\n  Hi!\n\nAnn (0:20)\n  Tea?\n"
    expect transcript_of(encoded(start + ["23 Edith: Yes"]))
      == "Edith (0:00)\n  Hi\n\nAnn (0:20)\n  Tea?\n\nEdith (0:23)\n  Yes\n"
  })
}

test "a pause that a backspace ends is long at 3 seconds, or sooner if it's answered"
    with scenarios {
  with_tool(() => {
    start: List<Text> = ["0 Edith: Hi.", `20 Edith: \sI\b`]
    joined = "Edith (0:00)\n  Hi.No\n\nAnn (0:20)\n  Tea?\n"
    expect transcript_of(encoded(start + ["20.5 Ann: Tea?", `22.999 Edith: \bNo`])) == joined
    expect transcript_of(encoded(start + ["20.5 Ann: Tea?", `23 Edith: \bNo`]))
      == "Edith (0:00)\n  Hi.\n\nAnn (0:20)\n  Tea?\n\nEdith (0:23)\n  No\n"
    expect transcript_of(encoded(start + ["21 Ann: Tea?", `22 Edith: \bNo`]))
      == "Edith (0:00)\n  Hi.\n\nAnn (0:21)\n  Tea?\n\nEdith (0:22)\n  No\n"
  })
}

test "an answer is below its question, though a false start was erased long before" with scenarios {
  with_tool(() => {
    expect transcript_of(encoded([
      `0-2 Ann: Did you sleep?\n`,
      "4-5 Edith: Yes.",
      `9-10 Edith: \sI\b`,
      `20-22 Ann: Any pain?\n`,
      `60-61 Edith: \bNo\n`,
    ]))
      == "Ann (0:00)\n  Did you sleep?\n\nEdith (0:04)\n  Yes.\n\n"
        + "Ann (0:20)\n  Any pain?\n\nEdith (1:00)\n  No\n"
  })
}

test "an answer is below its question, though a loss has a backspace on each side" with scenarios {
  with_tool(() => {
    sent = encoded([
      `0-2 Ann: Did you sleep?\n`,
      `4-6 Edith: Yess\b`,
      `8 Edith: \n`,
      `10-12 Ann: Any pain?\n`,
      "15 Edith: B",
      `17-18 Edith: \bNo\n`,
    ])

    stdout = """
      Ann (0:00)
        Did you sleep?

      Edith (0:04)
        Yes[text lost]

      Ann (0:10)
        Any pain?

      Edith (0:17)
        [text lost]No
      {missing("Edith: 2 keystrokes")}
      """

    expect run_decode(with_outage(sent, "Edith", 8, 16)) == CommandResult { stdout }
  })
}

test "an answer is below its question, though it begins by erasing a space after a mark"
    with scenarios {
  with_tool(() => {
    sent = encoded([
      `0-2 Ann: Did you sleep?\n`,
      "4-5 Edith: Yes",
      "6 Edith: .",
      `9.5 Edith: \s`,
      `11-13 Ann: Any pain?\n`,
      `17-18 Edith: \bNo\n`,
      `20-22 Ann: Tea?\n`,
      "24-25 Edith: Yes",
      "26 Edith: .",
      `30 Edith: \s`,
      `32-34 Ann: Sugar?\n`,
      `37-39.5 Edith: B\b\bNo\n`,
    ])

    stdout = """
      Ann (0:00)
        Did you sleep?

      Edith (0:04)
        Yes[text lost]

      Ann (0:11)
        Any pain?

      Edith (0:17)
        [text lost]No

      Ann (0:20)
        Tea?

      Edith (0:24)
        Yes[text lost]

      Ann (0:32)
        Sugar?

      Edith (0:38)
        [text lost]No
      {missing("Edith: 2 keystrokes")}
      """

    call = with_outage(with_outage(sent, "Edith", 6, 7), "Edith", 26, 27)
    expect run_decode(call) == CommandResult { stdout }
  })
}
