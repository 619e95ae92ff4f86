// Which files `decode` opens or refuses, and the damage that it reports (rule 9 in NOTES.md).
import json
import server/scenarios { CommandResult, run_command, write_file }
import /src/keys
import /src/main { encoded, run_decode, spelled_call, spelled_transcript, transcript_of, with_tool }
import /src/packets
import ./helpers/network { Fate, deliver, is_carried }
import ./helpers/typist

// Opening a call.

test "a saved call still opens if a name in it begins with a dash, or has a colon" with scenarios {
  with_tool(() => {
    start = each("- 4 ", "– 4 ", "\u{2212}4 ", "Note:")
    expect run_decode(spelled_call().map(line => line.replace("Ann", "{start}Ann")))
      == CommandResult { stdout: "{start}{spelled_transcript}" }
  })
}

test "a saved call's name with a dash, and its name with a colon, are separate speakers"
    with scenarios {
  with_tool(() => {
    call = encoded(["1-1.5 One: Hi", "5-5.5 Two: ok"], copies: 0)
      .map(line => line.replace("One", "– 4 Ann").replace("Two", "Ann:Note"))
    expect transcript_of(call) == "– 4 Ann (0:01)\n  Hi\n\nAnn:Note (0:05)\n  ok\n"
  })
}

test "a call's last line needs no line break" with scenarios {
  with_tool(() => {
    // These end with the header, with the only copy of a letter, and with the last packet.
    call = spelled_call()[..each(1, 8, 11)]
    expect transcript_of([call.join("").trim_end()]) == transcript_of(call)
  })
}

test "what isn't a call is refused" with scenarios {
  with_tool(() => {
    expect run_command("decode typing") == CommandResult {
      exit_code: 2,
      stderr: "livetext: line 1: expected a call's header, which lists its speakers\n",
    }

    expect run_decode(spelled_call()[1..]) == run_command("decode typing")
    expect run_decode([]) == CommandResult { exit_code: 2, stderr: "livetext: the call is empty\n" }
    expect run_command("decode x")
      == CommandResult { exit_code: 2, stderr: "livetext: \"x\": no such file or folder\n" }
  })
}

test "two calls in one file are refused" with scenarios {
  with_tool(() => {
    first = encoded([`0-2 Ann: Hello\n`], copies: 0)
    second = encoded([`0-5 Ann: Do not take the pills\n`], copies: 0)
    expect run_decode(first + second) == CommandResult {
      exit_code: 2,
      stderr: "livetext: line 8: a second header begins another call, which needs its own file\n",
    }
  })
}

// Ways to write a header that an editor or a person might leave behind.
table Spelling    | before: Str | after: Str {
  as_encoded      | ""          | ""
  spaced          | " \t"       | " "
  crlf            | ""          | "\r"
  byte_order_mark | "\u{feff}"  | ""
}

test "whatever would begin a call is refused on any later line" (
  first: typist.FewLines,
  second: typist.FewLines?,
  spelling: Spelling,
  position: u16,
) with scenarios {
  with_tool(() => {
    one = encoded([typist.type_out(first).text])
    other = encoded([typist.type_out(second else first).text])
    header = "{spelling.before}{other[0].trim_end()}{spelling.after}\n"
    expect run_decode([header]).exit_code == 0

    var lines = one + other[1..]
    index = 1 + Int(position) % lines.size
    lines.insert(index, header)
    decoded = run_decode(lines)
    expect decoded == CommandResult { exit_code: 2, stderr: decoded.stderr }
    expect decoded.stderr.contains("line {index + 1}: a second header")
  })
}

// Damaged packets.

test "damage is reported, and the rest of the call is still read" with scenarios {
  with_tool(() => {
    var lines = spelled_call()
    lines[1] = lines[1].replace("Ann", "Eve")
    lines[2] = lines[2].replace(`"b"`, `"\u001b"`)
    lines[4] = lines[4].replace(`"c"`, `"x"`)
    lines[10].truncate(20)
    stderr = """
      livetext: line 2: a packet was left out, since its speaker isn't in the header
      livetext: line 3: a damaged packet was treated as lost: "new[0].key": must be one printable character, Enter, Backspace or HangUp
      livetext: line 5: a keystroke differs from its earlier copy, which was kept
      livetext: line 11: a damaged packet was treated as lost: must be JSON, but ends too soon

      """

    expect run_decode(lines) == CommandResult { exit_code: 1, stdout: spelled_transcript, stderr }
  })
}

test "a later line that only looks like a header is a damaged packet" with scenarios {
  with_tool(() => {
    line = each(`{"speakers":["Ann"`, `{"speakers":"Ann"}`, "\{}")
    decoded = run_decode(spelled_call() + ["{line}\n"])
    expect decoded
      == CommandResult { exit_code: 1, stdout: spelled_transcript, stderr: decoded.stderr }
    expect decoded.stderr.starts_with("livetext: line 12: a damaged packet")
  })
}

test "the first copy of a keystroke stands, even against two that agree" with scenarios {
  with_tool(() => {
    var call = encoded(["0 Ann: 2"])
    call[1] = call[1].replace(`"2"`, `"7"`)
    stderr = """
      livetext: line 3: a keystroke differs from its earlier copy, which was kept
      livetext: line 4: a keystroke differs from its earlier copy, which was kept

      """

    expect run_decode(call) == CommandResult { exit_code: 1, stdout: "Ann (0:00)\n  7\n", stderr }
  })
}

test "a copy whose number is damaged isn't applied as another keystroke" with scenarios {
  with_tool(() => {
    var lines = spelled_call()
    lines[4] = lines[4].replace(`"number":2,`, `"number":92,`)
    expect run_decode(lines) == CommandResult {
      exit_code: 1,
      stdout: spelled_transcript,
      stderr: "livetext: line 5: a damaged packet was treated as lost: its numbers don't count up\n",
    }
  })
}

test "a call with any one byte damaged is refused or read, and never crashes" (
  position: u16,
  new_byte: u8?,
) with scenarios {
  with_tool(() => {
    var bytes = copy run_command("encode typing").stdout.bytes
    index = Int(position) % bytes.size
    if new_byte is some(byte) { bytes[index] = byte } else { bytes.truncate(index) }
    write_file("call", bytes)
    decoded = run_command("decode call")
    expect decoded.exit_code <= 2
    expect (decoded.exit_code == 0) == decoded.stderr.is_empty()
    expect decoded.stdout.chars.all(c => c == '\n' or not c.is_unsafe_to_print())
  })
}

// Keystrokes after a hang-up.

test "a keystroke that's numbered after the hang-up is left out, and reported" with scenarios {
  with_tool(() => {
    var lines = encoded(["0 A: a", "5 A: b", "10 A: c"])
    lines[4] = lines[4].replace(`"number":1,`, `"number":7,`)
    expect run_decode(lines) == CommandResult {
      exit_code: 1,
      stdout: "A (0:00)\n  abc\n",
      stderr: "livetext: A: left out 1 keystroke numbered after the hang-up\n",
    }
  })
}

test "the lowest-numbered hang-up counts, and keys after it answer no pause" with scenarios {
  with_tool(() => {
    lines = encoded([`0-1 Ann: Hi\n`, "3-4.5 Edith: card", "9-10.5 Edith: igan"], copies: 0)
    stray = `{"speaker":"Ann","sent":6300,"copies":[],"new":[{"number":4,"at":6000,"key":"o"},`
      + `{"number":5,"at":6200,"key":"k"},{"number":6,"at":6200,"key":"HangUp"}]}`
    index = each(1, lines.size)
    expect run_decode(lines[..index] + ["{stray}\n"] + lines[index..]) == CommandResult {
      exit_code: 1,
      stdout: "Ann (0:00)\n  Hi\n\nEdith (0:03)\n  cardigan\n",
      stderr: "livetext: Ann: left out 3 keystrokes numbered after the hang-up\n",
    }
  })
}

type StrayKeys = List<keys.Key> where 1 <= it.size <= 3
type StraySecond = Int where 0 <= it <= 15
type Skip = Int where 0 <= it <= 2

// A packet whose keystrokes are numbered after a hang-up, and where in the file it comes.
data Stray { speaker: u8, skip: Skip, second: StraySecond, pressed: StrayKeys, position: u16 }

test "nothing that's numbered after a hang-up changes the transcript, and it's reported" (
  lines: typist.FewLines,
  fates: List<Fate>,
  strays: List<Stray>,
) with scenarios {
  typed = typist.type_out(lines)
  with_tool(() => {
    delivered = deliver(encoded([typed.text]), fates)
    hung_up = typed.keystrokes.entry_list()
      .filter(it => is_carried(it.key, it.value[it.value.size - 1].at, 2, delivered))
    if hung_up.is_empty() { return }

    var file = copy delivered, reported = Set<Text>()
    sound = run_decode(file)
    for stray in strays {
      MapEntry { key: name, value: own } = hung_up[Int(stray.speaker) % hung_up.size]
      new = List.filled_by(stray.pressed.size, index => keys.Keystroke {
        number: own.size + stray.skip + index,
        at: stray.second * 1000,
        key: stray.pressed[index],
      })

      packet = packets.Packet { speaker: name, sent: 0, copies: [], new }
      file.insert(1 + Int(stray.position) % file.size, "{json.encode(packet)}\n")
      reported.add(name)
    }

    decoded = run_decode(file)
    expect decoded.stdout == sound.stdout
    expect decoded.exit_code == if strays.is_empty() { 0 } else { 1 }
    expect decoded.stderr.lines().filter(line => line.contains("hang-up")).size == reported.size
    expect reported.all(name => decoded.stderr.contains("livetext: {name}: "))
  })
}
