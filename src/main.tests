// These tests run the real main on a simulated machine.
import server/scenarios { CommandResult, run_command, start_command }

fn with_tool(scene: fn()) {
  scenarios.run(main, autostart: false, files: [("typing", "0.1 Ann: a\n0.4 Ann: \\b\n")], scene)
}

test "encode prints a header and then the packets" with scenarios {
  typed = `{"number":0,"at":100,"key":"a"}`
  erased = `{"number":1,"at":400,"key":"Backspace"},{"number":2,"at":400,"key":"HangUp"}`
  stdout = """
    \{"speakers":["Ann"]}
    \{"speaker":"Ann","sent":300,"copies":[],"new":[{typed}]}
    \{"speaker":"Ann","sent":600,"copies":[{typed}],"new":[{erased}]}
    \{"speaker":"Ann","sent":900,"copies":[{erased}],"new":[]}

    """

  with_tool(() => {
    expect run_command("encode typing --copies 1") == CommandResult { stdout }
  })
}

test "encode prints nothing if the typing is wrong or missing" with scenarios {
  with_tool(() => {
    expect run_command("encode", input: "2 Ann: a\n1 Ann: b\n") == CommandResult {
      exit_code: 2,
      stderr: "livetext: line 2: this speaker's time goes backward\n",
    }

    expect run_command("encode x")
      == CommandResult { exit_code: 2, stderr: "livetext: \"x\": no such file or folder\n" }
    expect run_command("encode typing --copies 10").exit_code == 2
  })
}

test "a reader that goes away ends the tool with 141" with scenarios {
  with_tool(() => {
    process = start_command("encode typing")
    process.close_output()
    expect process.wait_for_exit(1m) == 141
  })
}
