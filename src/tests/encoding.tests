// What `encode` prints, and the timed typing and options that it refuses.
import server/scenarios { CommandResult, run_command, write_file }
import /src/main { encoded, with_tool }

test "encode prints a header and then the packets" with scenarios {
  typed = `{"number":0,"at":100,"key":"a"}`
  erased = `{"number":1,"at":400,"key":"Backspace"},{"number":2,"at":400,"key":"HangUp"}`
  stdout = """
    \{"speakers":["Ann"]}
    \{"speaker":"Ann","sent":300,"copies":[],"new":[{typed}]}
    \{"speaker":"Ann","sent":600,"copies":[{typed}],"new":[{erased}]}
    \{"speaker":"Ann","sent":900,"copies":[{erased}],"new":[]}

    """

  with_tool(() => {
    expect run_command("encode typing --copies 1") == CommandResult { stdout }
  })
}

test "encode makes two copies by default" with scenarios {
  first = `{"number":0,"at":0,"key":"H"}`
  rest = `{"number":1,"at":300,"key":"i"},{"number":2,"at":300,"key":"HangUp"}`
  stdout = """
    \{"speakers":["Ann"]}
    \{"speaker":"Ann","sent":300,"copies":[],"new":[{first}]}
    \{"speaker":"Ann","sent":600,"copies":[{first}],"new":[{rest}]}
    \{"speaker":"Ann","sent":900,"copies":[{first},{rest}],"new":[]}
    \{"speaker":"Ann","sent":1200,"copies":[{rest}],"new":[]}

    """

  with_tool(() => {
    expect run_command("encode", input: "0-0.3 Ann: Hi\n") == CommandResult { stdout }
  })
}

test "encode skips comments, reads escapes, and interleaves speakers who overlap" with scenarios {
  ann = `{"number":0,"at":400,"key":"\\"},{"number":1,"at":400,"key":"Backspace"},`
    + `{"number":2,"at":400,"key":"HangUp"}`
  ending = `{"number":2,"at":1200,"key":"Enter"},{"number":3,"at":1200,"key":"HangUp"}`
  stdout = """
    \{"speakers":["Edith","Ann"]}
    \{"speaker":"Edith","sent":300,"copies":[],"new":[\{"number":0,"at":0,"key":"👍🏽"}]}
    \{"speaker":"Ann","sent":600,"copies":[],"new":[{ann}]}
    \{"speaker":"Edith","sent":900,"copies":[],"new":[\{"number":1,"at":600,"key":" "}]}
    \{"speaker":"Edith","sent":1500,"copies":[],"new":[{ending}]}

    """

  with_tool(() => {
    write_file("a.typing", "# Sunday\n0-1.2 Edith: 👍🏽\\s\\n\n\n0.4 Ann: \\\\\\b\n")
    expect run_command("encode --copies 0 a.typing") == CommandResult { stdout }
  })
}

test "encode prints nothing if the typing is wrong or missing" with scenarios {
  with_tool(() => {
    expect run_command("encode", input: "2 Ann: a\n1 Ann: b\n") == CommandResult {
      exit_code: 2,
      stderr: "livetext: line 2: this speaker's time goes backward\n",
    }

    expect run_command("encode x")
      == CommandResult { exit_code: 2, stderr: "livetext: \"x\": no such file or folder\n" }
    expect run_command("encode typing --copies 10").exit_code == 2
  })
}

test "encode refuses a line that begins inside the same speaker's last range" with scenarios {
  with_tool(() => {
    input = "0-3 Ann: Hello\n1 Edith: Hi\n2 Ann: Gran\n"
    expect run_command("encode", input: input) == CommandResult {
      exit_code: 2,
      stderr: "livetext: line 3: this speaker's time goes backward\n",
    }
  })
}

test "encode refuses a range with spaces, and doesn't take it for part of a name" with scenarios {
  with_tool(() => {
    expect run_command("encode", input: "0 Mary-Jo: Hello\n1 - 4 Ann: Hi\n") == CommandResult {
      exit_code: 2,
      stderr: "livetext: line 2: a name can't begin with -, and a range has no spaces, as in `1-4`\n",
    }
  })
}

test "encode refuses a range with a word processor's dash" with scenarios {
  with_tool(() => {
    expect run_command("encode", input: "0 Mary–Jo: Hello\n1 – 4 Ann: Hi\n") == CommandResult {
      exit_code: 2,
      stderr: "livetext: line 2: a name can't begin with -, and a range has no spaces, as in `1-4`\n",
    }
  })
}

test "encode refuses a name with a colon, though keys may have one" with scenarios {
  with_tool(() => {
    input = "0 Ann: Note: come at 3:30\n1 Edith: Yes\n2 Ann:Note: two tablets\n"
    expect run_command("encode", input: input) == CommandResult {
      exit_code: 2,
      stderr: "livetext: line 3: a name can't contain a colon, and is followed by a colon and a space\n",
    }
  })
}

test "encode accepts a full-width colon in a name" with scenarios {
  with_tool(() => {
    expect encoded(["2 Ann：Note: two tablets"])[0] == "\{\"speakers\":[\"Ann：Note\"]}\n"
  })
}

test "encode refuses --changes" with scenarios {
  with_tool(() => {
    refused = run_command("encode --changes", input: "0 Ann: H\n")
    expect refused == CommandResult { exit_code: 2, stderr: refused.stderr }
    expect refused.stderr.contains("--changes")
  })
}
