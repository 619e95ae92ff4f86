// These tests run the real main on a simulated machine.
import server/scenarios { CommandResult, run_command, start_command }

fn with_tool(scene: fn()) {
  scenarios.run(main, autostart: false, files: [("typing", "0.1 Ann: a\n0.4 Ann: \\b\n")], scene)
}

test "encode prints a header and then the packets" with scenarios {
  typed = `{"number":0,"at":100,"key":"a"}`
  erased = `{"number":1,"at":400,"key":"Backspace"},{"number":2,"at":400,"key":"HangUp"}`
  stdout = """
    \{"speakers":["Ann"]}
    \{"speaker":"Ann","sent":300,"copies":[],"new":[{typed}]}
    \{"speaker":"Ann","sent":600,"copies":[{typed}],"new":[{erased}]}
    \{"speaker":"Ann","sent":900,"copies":[{erased}],"new":[]}

    """

  with_tool(() => {
    expect run_command("encode typing --copies 1") == CommandResult { stdout }
  })
}

test "encode prints nothing if the typing is wrong or missing" with scenarios {
  with_tool(() => {
    expect run_command("encode", input: "2 Ann: a\n1 Ann: b\n") == CommandResult {
      exit_code: 2,
      stderr: "livetext: line 2: this speaker's time goes backward\n",
    }

    expect run_command("encode x")
      == CommandResult { exit_code: 2, stderr: "livetext: \"x\": no such file or folder\n" }
    expect run_command("encode typing --copies 10").exit_code == 2
  })
}

test "a reader that goes away ends the tool with 141" with scenarios {
  with_tool(() => {
    process = start_command("encode typing")
    process.close_output()
    expect process.wait_for_exit(1m) == 141
  })
}

// Each letter is new in a packet of its own, and line 0 is the header.
fn spelled_call() -> List<Text> {
  run_command("encode", input: "0-2.1 Ann: abcdefgh\n").stdout.lines().map(line => "{line}\n")
}

fn decode_lines(lines: [Text]) -> CommandResult { run_command("decode", input: lines.join("")) }

fn first_turn(lines: [Text]) -> Text { decode_lines(lines).stdout.lines()[1].trim() }

const whole = "Ann (0:00)\n  abcdefgh\n"

test "two lost packets in a row are repaired, and three leave a mark" with scenarios {
  with_tool(() => {
    lines = spelled_call()
    expect decode_lines(lines) == CommandResult { stdout: whole }
    expect decode_lines(lines[..3] + lines[5..]) == CommandResult { stdout: whole }
    expect first_turn(lines[..3] + lines[6..]) == "ab[text lost]defgh"
    expect first_turn(lines[..1] + lines[4..]) == "[text lost]bcdefgh"
    expect decode_lines(lines[..9]) == CommandResult { stdout: whole }
    expect first_turn(lines[..8]) == "abcdefg[text lost]"
    expect first_turn(lines[..1]) == "[text lost]"
  })
}

test "late and repeated packets change nothing" with scenarios {
  with_tool(() => {
    lines = spelled_call()
    expect decode_lines(lines[..1] + lines[1..].reversed() + ["\r\n"] + lines[1..])
      == CommandResult { stdout: whole }
  })
}

test "one speaker's backspaces leave the other's words alone" with scenarios {
  with_tool(() => {
    call = run_command("encode", input: "0 Ann: Hi\n1 Ben: Hello\n2 Ann: \\b\\b\\b\\b\\bBye\n")
    expect decode_lines([call.stdout]).stdout == "Ben (0:01)\n  Hello\n\nAnn (0:02)\n  Bye\n"
  })
}

test "damage is reported, and the rest of the call is still read" with scenarios {
  with_tool(() => {
    var lines = spelled_call()
    lines[1] = lines[1].replace("Ann", "Eve")
    lines[2] = lines[2].replace(`"b"`, `"\u001b"`)
    lines[4] = lines[4].replace(`"c"`, `"x"`)
    lines[10].truncate(20)
    stderr = """
      livetext: line 2: a packet was left out, since its speaker isn't in the header
      livetext: line 3: a damaged packet was treated as lost: "new[0].key": must be one printable character, Enter, Backspace or HangUp
      livetext: line 5: a keystroke differs from its earlier copy, which was kept
      livetext: line 11: a damaged packet was treated as lost: must be JSON, but ends too soon

      """

    expect decode_lines(lines) == CommandResult { exit_code: 1, stdout: whole, stderr }
  })
}

test "what isn't a call is refused" with scenarios {
  with_tool(() => {
    expect run_command("decode typing") == CommandResult {
      exit_code: 2,
      stderr: "livetext: line 1: expected a call's header, which lists its speakers\n",
    }

    expect decode_lines(spelled_call()[1..]) == run_command("decode typing")
    expect decode_lines([])
      == CommandResult { exit_code: 2, stderr: "livetext: the call is empty\n" }
    expect run_command("decode x")
      == CommandResult { exit_code: 2, stderr: "livetext: \"x\": no such file or folder\n" }
  })
}
