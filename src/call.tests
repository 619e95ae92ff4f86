type Person = ann | ben | mum
type Press = letter | enter | backspace | hang_up

table Fate | arrivals: Int {
  lost     | 0
  arrives  | 1
  twice    | 2
}

// Most steps go forward, by about as much as the rule asks for. A clock can also go back.
const delays_ms = [0, 1, 500, 999, 1000, 1000, 1001, 3000, -2000]
type Delay = Int where 0 <= it < delays_ms.size

data Step { person: Person, delay: Delay, press: Press, fate: Fate }
data Sent { person: Person, keystroke: Keystroke, fate: Fate }

fn send(steps: [Step]) -> List<Sent> {
  var sent = List<Sent>(), at = 0
  for step in steps {
    at = (at + delays_ms[step.delay]).abs()
    number = sent.count(earlier => earlier.person == step.person)
    keystroke = Keystroke {
      number,
      at,
      key: match step.press {
        :letter => :character("a")
        :enter => :enter
        :backspace => :backspace
        :hang_up => :hang_up
      },
    }

    sent.push(Sent { person: step.person, keystroke, fate: step.fate })
  }

  sent
}

// Whatever follows a hang-up that arrived is as though it had never been sent.
fn up_to_hang_ups(sent: [Sent]) -> List<Sent> {
  var kept = List<Sent>()
  for one in sent {
    if not kept.any(
      it => it.person == one.person and it.fate != :lost and it.keystroke.key == :hang_up
    ) {
      kept.push(one)
    }
  }

  kept
}

// From README.md's words.
fn was_answered(person: Person, start: Int, end: Int, sent: [Sent]) -> Bool {
  in_pause = sent
    .filter(it => it.person != person and it.fate != :lost and it.keystroke.key != :hang_up)
    .map(it => it.keystroke.at)
    .filter(at => start <= at <= end)
  in_pause.size >= 2 and not in_pause.any(at => at - start < 1000 or end - at < 1000)
}

// What's left of a person's typing: k for a key and # for a mark, with | at an answered pause. A
// backspace goes back to just after the | of what it erases, if that had one.
fn model(person: Person, sent: [Sent]) -> Text {
  var text = "", is_due = false, start: Int? = none, is_in_gap = false
  for Sent { keystroke, fate, .. } in sent.filter(it => it.person == person) {
    if fate != :lost and is_in_gap { text.add("#") }
    is_in_gap = fate == :lost
    if is_in_gap or keystroke.key == :hang_up { continue }

    if start is some(at) and was_answered(person, at, keystroke.at, sent) { is_due = true }
    start = keystroke.at
    if keystroke.key != :backspace {
      text.add(if replace(edit is_due, false) { "|k" } else { "k" })
    } else if text.ends_with("k") {
      is_due = text.ends_with("|k")
      text.truncate(text.size - if is_due { 2 } else { 1 })
    }
  }

  text
}

// Leaves out the mark for a missing hang-up, which no pause can follow.
fn outline(speech: Speech) -> Text {
  var text = ""
  for piece in speech.pieces {
    if piece.pause.is_answered { text.add("|") }
    match piece.symbol {
      :mark(gap) => if gap.end is not none { text.add("#") }
      else => text.add("k")
    }
  }

  text
}

test "the answered pauses are just those of a simple model" (steps: List<Step>) {
  // A hang-up ends a speaker's typing, so the call is also tried with none.
  sent = send(if each(true, false) { steps } else { steps.filter(step => step.press != :hang_up) })
  var call = Call(Person.all.map(person => Name(person.name)))
  for Sent { person, keystroke, fate } in reverse sent {
    for _ in 0..fate.arrivals {
      packet = Packet { speaker: person.name, sent: keystroke.at, copies: [], new: [keystroke] }
      expect call.receive(packet) == :accepted
    }
  }

  expect call.speeches().map(speech => outline(speech))
    == Person.all.map(person => model(person, up_to_hang_ups(sent)))
}
