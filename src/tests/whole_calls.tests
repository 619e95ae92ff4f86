// Compares the whole transcripts of drawn calls with those of the plain decoder in src/model.tests.
import server/scenarios
import /src/main { encoded, transcript_of, with_tool }
import /src/model { Heard }
import /src/packets
import ./helpers/network { Fate, deliver, is_carried }
import ./helpers/typist

type EarlySecond = Int where 0 <= it <= 30

test "whatever is typed and lost, the two commands print just what a simple model does" (
  lines: typist.FewLines,
  fates: List<Fate>,
  copies: packets.Copies,
  second: EarlySecond,
) with scenarios {
  typed = typist.type_out(lines)
  with_tool(() => {
    delivered = deliver(encoded([typed.text], copies), fates)
    heard = typed.keystrokes.map((name, keystrokes) => {
      Heard {
        name,
        keystrokes: keystrokes.filter(it => is_carried(name, it.at, copies, delivered)),
      }
    })

    expect transcript_of(delivered) == model.transcript(heard)
    expect transcript_of(delivered, "--changes") == model.transcript(heard, shows_changes: true)

    time = "0:{second.zero_pad(2)}"
    part = model.transcript(model.until(heard, second), shows_changes: true)
    expect transcript_of(delivered, "--changes --until {time}")
      == "The call until {time}\n{if part == "" { "" } else { "\n" }}{part}"
  })
}
