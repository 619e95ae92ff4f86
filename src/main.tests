// Runs the real main on a simulated machine. The tests that use these helpers are in src/tests/,
// which has a file for each subject.
import server/scenarios { CommandResult, run_command, start_command }

pub fn with_tool(scene: fn()) {
  scenarios.run(main, autostart: false, files: [("typing", "0.1 Ann: a\n0.4 Ann: \\b\n")], scene)
}

// The saved call for this timed typing, as lines that keep their line breaks. Line 0 is the header.
pub fn encoded(typing: [Text], copies: packets.Copies? = none) -> List<Text> {
  option = if copies is some(count) { " --copies {count}" } else { "" }
  run_command("encode{option}", input: typing.join("\n")).stdout.lines().map(line => "{line}\n")
}

// Each letter is new in a packet of its own.
pub fn spelled_call() -> List<Text> { encoded(["0-2.1 Ann: abcdefgh"]) }

pub const spelled_transcript = "Ann (0:00)\n  abcdefgh\n"

pub fn run_decode(call: [Text], options: Str = "") -> CommandResult {
  run_command("decode {options}".trim(), input: call.join(""))
}

// What `decode` prints, for a call in which it has to find no damage.
pub fn transcript_of(call: [Text], options: Str = "") -> Text {
  decoded = run_decode(call, options)
  expect decoded == CommandResult { stdout: decoded.stdout }
  decoded.stdout
}

test "a reader that goes away ends the tool with 141" with scenarios {
  with_tool(() => {
    process = start_command("encode typing")
    process.close_output()
    expect process.wait_for_exit(1m) == 141
  })
}
