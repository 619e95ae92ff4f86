// Compares the whole transcripts of drawn calls with those of the plain decoder in src/model.tests.
import server/scenarios
import /src/main { encoded, transcript_of, with_tool }
import /src/model { Heard }
import /src/packets
import ./helpers/drawn_calls {
  Burst, Delay, Edit, Loss, Person, Step, heard_editing, heard_in, steps_of, transcribed,
  without_early_hang_ups,
}
import ./helpers/network { Fate, deliver, is_carried }
import ./helpers/typist

type EarlySecond = Int where 0 <= it <= 30

test "whatever is typed and lost, the two commands print just what a simple model does" (
  lines: typist.FewLines,
  fates: List<Fate>,
  copies: packets.Copies,
  second: EarlySecond,
) with scenarios {
  typed = typist.type_out(lines)
  with_tool(() => {
    delivered = deliver(encoded([typed.text], copies), fates)
    heard = typed.keystrokes.map((name, keystrokes) => {
      Heard {
        name,
        keystrokes: keystrokes.filter(it => is_carried(name, it.at, copies, delivered)),
      }
    })

    expect transcript_of(delivered) == model.transcript(heard)
    expect transcript_of(delivered, "--changes") == model.transcript(heard, shows_changes: true)

    time = "0:{second.zero_pad(2)}"
    part = model.transcript(model.until(heard, second), shows_changes: true)
    expect transcript_of(delivered, "--changes --until {time}")
      == "The call until {time}\n{if part == "" { "" } else { "\n" }}{part}"
  })
}

test "the whole transcript is a simple model's, to the last space" (steps: List<Step>) {
  set_time_limit(120s)

  // Each start of the call is tried too, since so much depends on what arrived last.
  for size in 0..=steps.size {
    for heard in [heard_in(steps[..size]), heard_in(without_early_hang_ups(steps[..size]))] {
      expect transcribed(heard) == model.transcript(heard)
      expect transcribed(heard, shows_changes: true) == model.transcript(heard, shows_changes: true)
    }
  }
}

test "it's the model's too when people keep erasing around Enter" (
  bursts: List<(Person, Delay, Loss, Burst)>,
) {
  set_time_limit(120s)

  var steps = List<Step>()
  for (person, delay, loss, burst) in bursts {
    steps.append(steps_of(person, delay, loss, burst))
    heard = heard_in(steps)
    expect transcribed(heard) == model.transcript(heard)
    expect transcribed(heard, shows_changes: true) == model.transcript(heard, shows_changes: true)
  }
}

test "it's the model's too when people keep changing their words" (edits: List<Edit>) {
  set_time_limit(120s)

  for heard in [heard_editing(edits), heard_editing(edits.map(it => Edit { ..it, loss: 0 }))] {
    expect transcribed(heard, shows_changes: true) == model.transcript(heard, shows_changes: true)
  }
}
