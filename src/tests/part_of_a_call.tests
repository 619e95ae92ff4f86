// What `decode --until` prints (rule 13 in NOTES.md). src/until.tests has how its time is read.
import server/scenarios { CommandResult, run_command, write_file }
import /src/keys { Keystroke }
import /src/main { encoded, run_decode, transcript_of, with_tool }
import /src/model { Heard }
import /src/transcript
import ./helpers/drawn_calls {
  Edit, Press, Step, heard_editing, heard_in, received, transcribed, without_early_hang_ups,
}
import ./helpers/network { without_key }

test "--until leaves out the talk that came after the time" with scenarios {
  with_tool(() => {
    call = encoded(
      [
        `0-2 Ann: Tablets?\n`,
        `5-8 Edith: Two at night\n`,
        `11-12 Ann: Good\n`,
        `15-18 Edith: Now, my will\n`,
      ],
      copies: 0,
    )

    write_file("a.call", call.join(""))
    stdout = """
      The call until 0:12

      Ann (0:00)
        Tablets?

      Edith (0:05)
        Two at night

      Ann (0:11)
        Good

      """

    expect run_command("decode --until 0:12 a.call") == CommandResult { stdout }
  })
}

test "words that were erased after the time still stand, and notes stop there too" with scenarios {
  with_tool(() => {
    call = encoded(
      [
        "0-3 Ann: Come on Monday?",
        "5-6 Edith: Yes",
        `9-9.6 Ann: \b\b\b\b\b\b\b`,
        "10-10.8 Ann: Fri",
        "11-12 Ann: day?",
        "15-15.5 Edith: Oh",
      ],
      copies: 0,
    )

    expect transcript_of(call, "--until 0:08 --changes")
      == "The call until 0:08\n\nAnn (0:00)\n  Come on Monday?\n\nEdith (0:05)\n  Yes\n"
    expect transcript_of(call, "--until 0:10 --changes")
      == "The call until 0:10\n\nAnn (0:00)\n  Come on Fri\n\nEdith (0:05)\n  Yes\n\n"
        + "Ann changed this after a reply (0:09)\n  Was: Come on Monday?\n  Now: Come on Fri\n"
  })
}

const around_nine: List<Text> = ["8-8.999 Ann: Hel", "9-9.5 Ann: lo", "9-9.4 Ben: Hi"]

test "--until takes the whole of its second, and stops even inside a word" with scenarios {
  with_tool(() => {
    call = encoded(around_nine, copies: 0)
    expect transcript_of(call, "--until 0:08") == "The call until 0:08\n\nAnn (0:08)\n  Hel\n"
    expect transcript_of(call, "--until 0:07") == "The call until 0:07\n"
  })
}

test "a time after the end gives the usual transcript under the first line" with scenarios {
  with_tool(() => {
    time = each("1:02:03", "99999999999999999999:00:00")
    call = encoded([`0-0.5 Ann: Hi\n`, `3599-3600.5 Edith: Bye\n`], copies: 0)

    expect transcript_of(call, "--until {time}")
      == "The call until {time}\n\nAnn (0:00)\n  Hi\n\nEdith (59:59)\n  Bye\n"
  })
}

test "if a clock goes back, typing still ends before the first key that's too late" with scenarios {
  with_tool(() => {
    call = """
      \{"speakers":["Ann"]}
      \{"speaker":"Ann","sent":1200,"copies":[],"new":[\{"number":0,"at":1000,"key":"O"}]}
      \{"speaker":"Ann","sent":1800,"copies":[],"new":[\{"number":1,"at":1500,"key":"K"}]}
      \{"speaker":"Ann","sent":7200,"copies":[],"new":[\{"number":2,"at":7000,"key":"!"}]}
      \{"speaker":"Ann","sent":7500,"copies":[],"new":[\{"number":3,"at":2000,"key":"?"}]}
      \{"speaker":"Ann","sent":7800,"copies":[],"new":[\{"number":4,"at":2000,"key":"HangUp"}]}
      """

    expect transcript_of([call], "--until 0:05") == "The call until 0:05\n\nAnn (0:01)\n  OK\n"
  })
}

test "a loss that may have been before the time has a mark, and a later one has none"
    with scenarios {
  with_tool(() => {
    call = encoded([`0-1 Ann: Hi\n`, "3-4 Edith: Yes", "6-7 Ann: xx", "20-23 Ann: axbx"], copies: 0)
    expect transcript_of(without_key(call, "x"), "--until 0:08") == """
      The call until 0:08

      Ann (0:00)
        Hi
        [text lost]

      Edith (0:03)
        Yes

      Ann (0:08)
        [text lost]

      [text lost] shows where typing never arrived. Corrections may have been lost
      with it, so the words just before it may be wrong. What's missing:
        Ann: 2 keystrokes

      """
  })
}

test "damage is reported the same with --until, wherever in the file it is" with scenarios {
  with_tool(() => {
    (damage, exit_code) = each(
      ("not a packet", u8(1)),
      (`{"speaker":"Ben","sent":0,"copies":[],"new":[{"number":1,"at":9400,"key":"o"}]}`, u8(1)),
      (`{"speaker":"Ben","sent":0,"copies":[],"new":[{"number":3,"at":5000,"key":"k"}]}`, u8(1)),
      (`{"speaker":"Eve","sent":0,"copies":[],"new":[{"number":0,"at":9000,"key":"k"}]}`, u8(1)),
      (`{"speakers":["Ann"]}`, u8(2)),
    )

    call = encoded(around_nine, copies: 0) + ["{damage}"]
    expect run_decode(call, "--until 0:07") == CommandResult {
      exit_code,
      stdout: if exit_code == 1 { "The call until 0:07\n" } else { "" },
      stderr: run_decode(call).stderr,
    }
  })
}

test "a time that no heading shows is refused, and encode refuses --until" with scenarios {
  with_tool(() => {
    time = each("8", "0:60", "05:00", "75:00")
    refused = run_decode(encoded(["0-0.5 Ann: Hi"], copies: 0), "--until {time}")
    expect refused == CommandResult { exit_code: 2, stderr: refused.stderr }
    expect refused.stderr.contains("must be a time as a heading shows it")

    misplaced = run_command("encode --until 0:08", input: "0 Ann: H\n")
    expect misplaced == CommandResult { exit_code: 2, stderr: misplaced.stderr }
    expect misplaced.stderr.contains("--until")
  })
}

// Without notes, and with them.
fn as_it_stood(heard: [Heard], second: Int) -> (Text, Text) {
  var receiver = received(heard)
  receiver.hang_up_at(second * 1000 + 999)
  (transcript.write(receiver.speeches()), transcript.write(receiver.speeches(), receiver.notes()))
}

// The second of one of the keystrokes, and the one before it.
fn seconds_around(heard: [Heard], choice: u16) -> List<Int> {
  seconds = heard.flat_map(it => it.keystrokes.map(keystroke => keystroke.at / 1000)) + [0]
  second = seconds[Int(choice) % seconds.size]
  [second, max(second - 1, 0)]
}

test "a call that's ended early is the model's too" (
  steps: List<Step>,
  edits: List<Edit>,
  choice: u16,
) {
  set_time_limit(120s)

  for heard in [heard_in(steps), heard_in(without_early_hang_ups(steps)), heard_editing(edits)] {
    for second in seconds_around(heard, choice) {
      part = model.until(heard, second)
      expect as_it_stood(heard, second)
        == (model.transcript(part), model.transcript(part, shows_changes: true))
    }
  }
}

// These two know nothing of where a speaker's typing is cut, so they don't share a mistake in that.
test "what's pressed after the time makes no difference, and nor does just when" (
  edits: List<Edit>,
  choice: u16,
  press: Press,
) {
  heard = heard_editing(edits)
  for second in seconds_around(heard, choice) {
    var other = copy heard
    for edit one in other {
      for edit keystroke in one.keystrokes {
        if keystroke.at / 1000 > second {
          keystroke = Keystroke { ..keystroke, at: (second + 1) * 1000, key: press.key }
        }
      }
    }

    expect as_it_stood(other, second) == as_it_stood(heard, second)
  }
}

test "ending a call at its last keystroke changes nothing" (steps: List<Step>) {
  for heard in [heard_in(steps), heard_in(without_early_hang_ups(steps))] {
    end = heard.flat_map(it => it.keystrokes.map(keystroke => keystroke.at)).max() else 0
    expect as_it_stood(heard, end / 1000)
      == (transcribed(heard), transcribed(heard, shows_changes: true))
  }
}
