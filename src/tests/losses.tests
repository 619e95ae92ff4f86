// Lost packets are repaired from their copies, and typing that's truly lost has a mark (rules 1 to
// 6 and 14 in NOTES.md).
import server/scenarios { CommandResult }
import /src/changes { Note }
import /src/main { encoded, run_decode, spelled_call, spelled_transcript, transcript_of, with_tool }
import /src/transcript
import /src/turns
import ./helpers/drawn_calls as drawn { Burst, Loss, heard_in, received, steps_of }
import ./helpers/letters { Delay, Person, Press, delays_ms, letter_for, typing_line }
import ./helpers/network { Fate, deliver, with_outage, without_key }
import ./helpers/printout { lines_under, missing, without_layout }

// Repairing a loss, or marking it.

fn first_turn(lines: [Text]) -> Text { transcript_of(lines).lines()[1].trim() }

test "two lost packets in a row are repaired, and three leave a mark" with scenarios {
  with_tool(() => {
    lines = spelled_call()
    expect run_decode(lines) == CommandResult { stdout: spelled_transcript }
    expect run_decode(lines[..3] + lines[5..]) == CommandResult { stdout: spelled_transcript }
    expect first_turn(lines[..3] + lines[6..]) == "ab[text lost]defgh"
    expect first_turn(lines[..1] + lines[4..]) == "[text lost]bcdefgh"
    expect run_decode(lines[..9]) == CommandResult { stdout: spelled_transcript }
    expect first_turn(lines[..8]) == "abcdefg[text lost]"
    expect first_turn(lines[..1]) == "[text lost]"
  })
}

test "a lost ending has a mark, and so has a speaker of whom nothing arrived" with scenarios {
  with_tool(() => {
    call = encoded(["2-5 Ann: Takx", "6 Ben: x"], copies: 0)
    expect transcript_of(without_key(call, "x"))
      == "Ben (0:00)\n  [text lost]\n\nAnn (0:02)\n  Tak[text lost]\n"
        + missing("Ann: everything after 0:04\n  Ben: everything")
  })
}

test "late and repeated packets change nothing" with scenarios {
  with_tool(() => {
    lines = spelled_call()
    expect run_decode(lines[..1] + lines[1..].reversed() + ["\r\n"] + lines[1..])
      == CommandResult { stdout: spelled_transcript }
  })
}

test "one speaker's backspaces leave the other's words alone" with scenarios {
  with_tool(() => {
    call = encoded(["0 Ann: Hi", "1 Ben: Hello", `2 Ann: \b\b\b\b\bBye`])
    expect transcript_of(call) == "Ben (0:01)\n  Hello\n\nAnn (0:02)\n  Bye\n"
  })
}

test "spare backspaces don't reach a turn that came in between" with scenarios {
  with_tool(() => {
    call = encoded(
      ["0-0.5 Ann: Hi", "1-2 Edith: Hello", `4-4.5 Ann: \b\b\b\b\b\b`, "5-5.5 Ann: Bye"],
      copies: 0,
    )

    expect transcript_of(call) == "Edith (0:01)\n  Hello\n\nAnn (0:05)\n  Bye\n"
  })
}

type FewCopies = Int where 0 <= it <= 3
data Step { person: Person, delay: Delay, press: Press }

fn typing_for(steps: [Step]) -> Text {
  var text = "", at = 0
  for index, step in steps {
    at += delays_ms[step.delay]
    text.add(typing_line(at, step.person, step.press, letter_for(index)))
  }

  text
}

fn has_arrived(person: Person, number: Int, delivered: [Text]) -> Bool {
  delivered.any(
    line => line.contains("\"{person.name}\"") and line.contains("\"number\":{number},")
  )
}

// Works out from SPEC.md's words what should be left of a person's typing, with # for a mark.
fn model(person: Person, steps: [Step], delivered: [Text]) -> Text {
  var text = "", number = 0
  for index, step in steps {
    if step.person != person { continue }
    if not has_arrived(person, number, delivered) {
      if not text.ends_with("#") { text.add("#") }
    } else {
      match step.press {
        :letter => text.push_char(letter_for(index))
        :space | :enter => text.add(" ")
        :backspace => if not text.ends_with("#") { _ = text.pop() }
      }
    }

    number += 1
  }

  text
}

test "whatever happens to the packets, each person's text matches a simple model" (
  steps: List<Step>,
  fates: List<Fate>,
  copies: FewCopies,
) with scenarios {
  with_tool(() => {
    sent = encoded([typing_for(steps)], copies)
    delivered = deliver(sent, fates)
    printed = transcript_of(delivered)

    expected = Person.all.map(person => model(person, steps, delivered))
    for index, person in Person.all {
      text = lines_under(person.name, printed).join("").replace("[text lost]", "#")
      expect without_layout(text) == without_layout(expected[index])
    }

    if not expected.any(text => text.has('#')) { expect printed == transcript_of(sent) }
  })
}

// A mark between two turns shows in both.

test "text that's lost at an answered pause is marked in both turns" with scenarios {
  with_tool(() => {
    call = encoded(["0-1 Ann: Hi", "2-3 Edith: Yes", "4-6 Ann: Bye"], copies: 0)
    expect transcript_of(without_key(call, "B")).starts_with("""
      Ann (0:00)
        Hi[text lost]

      Edith (0:02)
        Yes

      Ann (0:05)
        [text lost]ye

      """)
  })
}

test "a mark is repeated after an erased Enter, and is itself the first thing to read after one"
    with scenarios {
  with_tool(() => {
    (first, second, expected) = each(
      (`Hix\n`, `\bNo`, "  Hi[text lost]\n\nAnn (0:03)\n  ok\n\nEdith (0:04)\n  [text lost]No\n"),
      (`Hix\n`, `\b No`, "  Hi[text lost]\n\nAnn (0:03)\n  ok\n\nEdith (0:04)\n  No\n"),
      (`Hi\n`, `\bxNo`, "  Hi[text lost]\n\nAnn (0:03)\n  ok\n\nEdith (0:04)\n  [text lost]No\n"),
    )

    call = encoded(["0-3 Edith: {first}", "3.1 Ann: ok", "3.5-4.7 Edith: {second}"], copies: 0)
    expect transcript_of(without_key(call, "x")).starts_with("Edith (0:00)\n{expected}\n")
  })
}

test "a lost question leaves a mark above its answer" with scenarios {
  with_tool(() => {
    sent = encoded([
      `0-2 Ann: Tea?\n`,
      `5-8 Ann: Taken your tablets?\n`,
      `10-11 Edith: Yes\n`,
      `15-16 Ann: Good\n`,
    ])

    call = with_outage(sent, "Ann", 4, 10)
    start = "Ann (0:00)\n  Tea?\n  [text lost]\n\nEdith (0:10)\n  Yes\n\n"
    end = missing("Ann: 20 keystrokes")
    expect run_decode(call)
      == CommandResult { stdout: "{start}Ann (0:15)\n  [text lost]Good\n{end}" }
    expect transcript_of(call, "--until 0:12 --changes")
      == "The call until 0:12\n\n{start}Ann (0:12)\n  [text lost]\n{end}"
  })
}

test "a mark is repeated straight after the last turn's text, and only if someone came in"
    with scenarios {
  with_tool(() => {
    sent = encoded(
      [
        "0-1 Ann: xxx",
        `2-3 Ann: hi\n`,
        "4-5 Ann: xxx",
        `7-8 Ann: tea?\n\b`,
        "9-11 Ann: xxxxxxxxx",
        `12-13 Edith: Yes\n`,
        `15-16 Ann: Good\n`,
      ],
      copies: 0,
    )

    stdout = """
      Ann (0:02)
        [text lost]hi
        [text lost]tea?[text lost]

      Edith (0:12)
        Yes

      Ann (0:15)
        [text lost]Good
      {missing("Ann: 15 keystrokes")}
      """

    expect run_decode(without_key(sent, "x")) == CommandResult { stdout }
  })
}

test "retyping a space after a mark can make a turn that shows only the mark" with scenarios {
  with_tool(() => {
    call = encoded(
      ["4-6 Edith: Yesx", `9.5 Edith: \s`, `11-13 Ann: Any pain?\n`, `17-18 Edith: \b\s`],
      copies: 0,
    )

    expect transcript_of(without_key(call, "x"))
      == "Edith (0:04)\n  Yes[text lost]\n\nAnn (0:11)\n  Any pain?\n\n"
        + "Edith (0:18)\n  [text lost]\n{missing("Edith: 1 keystroke")}"
  })
}

// This knows nothing of Enters or pauses, so it doesn't share a mistake in the rules for those.
test "typing that was lost right between two of a speaker's turns is marked in both" (
  bursts: List<(drawn.Person, drawn.Delay, Loss, Burst)>,
) {
  steps = bursts.flat_map(((person, delay, loss, burst)) => steps_of(person, delay, loss, burst))
  receiver = received(heard_in(steps))
  speeches = receiver.speeches()
  for notes in [List<Note>(), receiver.notes()] {
    arranged = turns.arrange(speeches, notes.map(note => note.at))
    blocks = transcript.write(speeches, notes).split_text("\n\n").list()
    for speech in speeches {
      own = arranged.filter(turn => turn.speaker == speech.speaker)
      printed = blocks.filter(block => block.starts_with("{speech.speaker} ("))
      for i in 1..own.size {
        if own[i - 1].symbols.last() is some(:mark(_)) or own[i].symbols[0] is :mark(_) {
          expect printed[i - 1].ends_with("[text lost]")
          expect printed[i].lines()[1].starts_with("  [text lost]")
        }
      }
    }
  }
}
