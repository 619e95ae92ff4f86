// The notes that `decode --changes` adds (rules 10 to 12 in NOTES.md).
import server/scenarios { CommandResult, run_command, write_file }
import /src/main { encoded, run_decode, transcript_of, with_tool }
import /src/model
import ./helpers/drawn_calls { Edit, heard_editing, transcribed }
import ./helpers/network { without_key }
import ./helpers/printout { lines_under }

const monday_to_friday: List<Text> = [
  `0-3 Ann: Come on Monday?\n`,
  `5-7 Edith: Yes\n`,
  `9-10.4 Ann: \b\b\b\b\b\b\b\b`,
  `11-12.4 Ann: Friday?\n`,
  `15-17 Edith: Oh\n`,
]

test "--changes quotes what was changed after a reply, and the answer gets its own heading"
    with scenarios {
  with_tool(() => {
    write_file("a.call", encoded(monday_to_friday, copies: 0).join(""))
    stdout = """
      Ann (0:00)
        Come on Friday?

      Edith (0:05)
        Yes

      Ann changed this after a reply (0:09)
        Was: Come on Monday?
        Now: Come on Friday?

      Edith (0:15)
        Oh

      """

    expect run_command("decode --changes a.call") == CommandResult { stdout }
    expect run_command("decode a.call")
      == CommandResult { stdout: "Ann (0:00)\n  Come on Friday?\n\nEdith (0:05)\n  Yes\n  Oh\n" }
  })
}

test "a reply needs 2 seconds and one key, and a turn wins a tie with a note" with scenarios {
  with_tool(() => {
    call = encoded(
      ["0-1 Ann: At 3", "2 Edith: k", `2.999-3 Ann: \b4`, "5 Ben: y", `5-5.5 Ann: \b5`],
      copies: 0,
    )

    expect transcript_of(call, "--changes")
      == "Ann (0:00)\n  At 5\n\nEdith (0:02)\n  k\n\nBen (0:05)\n  y\n\n"
        + "Ann changed this after a reply (0:05)\n  Was: At 4\n  Now: At 5\n"
  })
}

test "retyping the same words, or erasing an Enter or new text, makes no note" with scenarios {
  with_tool(() => {
    call = encoded(
      [
        `0-1 Ann: Tea?\n`,
        `3-4 Edith: Yes\n`,
        `6-7 Ann: \b\b?\n`,
        `9-11 Edith: Milk\n`,
        `13 Ann: \b`,
        `13.5-16 Ann: \sCakr\be?\n`,
      ],
      copies: 0,
    )

    expect transcript_of(call, "--changes")
      == "Ann (0:00)\n  Tea?\n\nEdith (0:03)\n  Yes\n  Milk\n\nAnn (0:13)\n  Cake?\n"
  })
}

test "a note quotes each line that was erased, and can cut its own speaker's turn" with scenarios {
  with_tool(() => {
    call = encoded(
      [
        `0-3 Ann: Hi\nBen is ill\n\nSorry\n`,
        `5-8 Edith: Bring 2\n`,
        "10-12 Ann: {`\b`.repeat(18)}",
        `15-19 Edith: \b\b3\nThanks\n`,
      ],
      copies: 0,
    )

    expect transcript_of(call, "--changes") == """
      Ann (0:00)
        Hi

      Edith (0:05)
        Bring 3

      Ann changed this after a reply (0:10)
        Was: Ben is ill
        Was: Sorry
        Now: [nothing]

      Edith changed this after a reply (0:15)
        Was: Bring 2
        Now: Bring 3

      Edith (0:16)
        Thanks

      """
  })
}

test "someone who never presses Enter is quoted from an earlier reply" with scenarios {
  with_tool(() => {
    call = encoded(
      [
        "0-1 Ann: Hello",
        "3-4 Edith: Hi",
        "6-7 Ann: At 3",
        "9-10 Edith: No",
        `12-12.5 Ann: \b4`,
        "14-15 Edith: OK",
        `17-17.5 Ann: \b5`,
      ],
      copies: 0,
    )

    expect transcript_of(call, "--changes") == """
      Ann (0:00)
        Hello

      Edith (0:03)
        Hi

      Ann (0:06)
        At 5

      Edith (0:09)
        No

      Ann changed this after a reply (0:12)
        Was: At 3
        Now: At 4

      Edith (0:14)
        OK

      Ann changed this after a reply (0:17)
        Was: At 4
        Now: At 5

      """
  })
}

test "a note quotes marks, and the list of what's missing stays last" with scenarios {
  with_tool(() => {
    call = encoded(
      [
        `0-1 Ann: Take\s`,
        "1.5 Ann: x",
        `2-2.5 Ann: \s2`,
        "4-5 Edith: OK",
        `7-8 Ann: \b\b\b\b 1`,
        "9 Ann: x",
      ],
      copies: 0,
    )

    stdout = """
      Ann (0:00)
        Take [text lost] 1[text lost]

      Edith (0:04)
        OK

      Ann changed this after a reply (0:07)
        Was: Take [text lost] 2
        Now: Take [text lost] 1[text lost]

      [text lost] shows where typing never arrived. Corrections may have been lost
      with it, so the words just before it may be wrong. What's missing:
        Ann: 1 keystroke, and everything after 0:08

      """

    expect run_decode(without_key(call, "x"), "--changes") == CommandResult { stdout }
  })
}

test "notes that tie are in their speakers' listed order" with scenarios {
  with_tool(() => {
    call = encoded(
      [`0-1 Ben: No\s`, "0-1 Ann: Go", "3-4 Edith: Why", `6-6.5 Ben: \bw`, `6-6.5 Ann: \b\b`],
      copies: 0,
    )

    expect transcript_of(call, "--changes") == """
      Ben (0:00)
        Now

      Edith (0:03)
        Why

      Ben changed this after a reply (0:06)
        Was: No
        Now: Now

      Ann changed this after a reply (0:06)
        Was: Go
        Now: [nothing]

      """
  })
}

test "damage is reported the same with --changes, and a key after a hang-up is no reply"
    with scenarios {
  with_tool(() => {
    call = encoded(["0 Edith: Hi", "1-2 Ann: At 3", `9-10 Ann: \b4`], copies: 0)
    damage = each(
      `{"speaker":"Edith","sent":5100,"copies":[],"new":[{"number":3,"at":5000,"key":"k"}]}`,
      `{"speaker":"Edi`,
      `{"speakers":["Ann"]}`,
    )

    decoded = run_decode(call + ["{damage}"], "--changes")
    expect decoded.exit_code != 0
    expect decoded == run_decode(call + ["{damage}"])
  })
}

fn quoted_as(label: Str, name: Str, printed: Str) -> List<Text> {
  lines_under("{name} changed", printed).filter_map(line => "{try line.strip_prefix(label)}")
}

// Spacing and a mark's repeats depend on where the turns are cut.
fn letters_in_turns(name: Str, printed: Str) -> Text {
  lines_under("{name} (", printed).join("").replace("[text lost]", "").replace(" ", "")
}

// These three know nothing of where quotes start or end, so they don't share a mistake in that.
test "every letter that had a reply is in its speaker's turns, or on their Was lines" (
  edits: List<Edit>,
) {
  heard = heard_editing(edits)
  printed = transcribed(heard, shows_changes: true)
  for one in heard {
    seen = letters_in_turns(one.name, printed) + quoted_as("Was: ", one.name, printed).join("")
    texts = model.history(one)
    for reply in model.replies_to(one, heard) {
      expect texts[reply].all(it => it.is_blank() or it == "[text lost]" or seen.contains(it))
    }
  }
}

test "a note quotes only what its own speaker's text really said" (edits: List<Edit>) {
  heard = heard_editing(edits)
  printed = transcribed(heard, shows_changes: true)
  for one in heard {
    texts = model.history(one).map(text => text.join(""))
    for line in quoted_as("Was: ", one.name, printed) + quoted_as("Now: ", one.name, printed) {
      expect line == "[nothing]" or texts.any(text => text.contains(line))
    }
  }
}

test "notes leave the turns' words alone, and with none the transcript is the same" (
  edits: List<Edit>,
) {
  for size in 0..=edits.size {
    heard = heard_editing(edits[..size])
    (plain, noted) = (transcribed(heard), transcribed(heard, shows_changes: true))
    expect heard.all(it => letters_in_turns(it.name, noted) == letters_in_turns(it.name, plain))
    if not noted.contains("changed this") { expect noted == plain }
  }
}
