// Draws whole calls, as the keystrokes that arrived, and decodes them without the command. That's
// quicker, and reaches what timed typing can't, such as a clock that goes back.
import /src/call { Call }
import /src/keys { Key, Keystroke, Name }
import /src/model { Heard }
import /src/packets { Packet }
import /src/transcript

// The call once these keystrokes have arrived, each in its own packet, and the last first.
pub fn received(heard: [Heard]) -> Call {
  var receiver = Call(heard.map(it => Name(it.name)))
  for Heard { name, keystrokes } in reverse heard {
    for keystroke in reverse keystrokes {
      packet = Packet { speaker: name, sent: 0, copies: [], new: [keystroke] }
      expect receiver.receive(packet) == :accepted
    }
  }

  receiver
}

// What the real decoder prints, to compare with `model.transcript`.
pub fn transcribed(heard: [Heard], shows_changes: Bool = false) -> Text {
  receiver = received(heard)
  transcript.write(receiver.speeches(), if shows_changes { receiver.notes() } else { [] })
}

// The header's order isn't that of the alphabet, so that a tie can tell them apart.
pub type Person = mum | ann | ben

pub table Press | key: Key {
  letter        | :character("a")
  emoji         | :character("👍🏽")
  full_stop     | :character(".")
  space         | :character(" ")
  wide          | :character("\u{3000}")
  enter         | :enter
  backspace     | :backspace
  hang_up       | :hang_up
}

// These are on each side of every limit in the rules. A clock can also go back, or run for hours.
const delays_ms = [
  0, 0, 1, 500, 999, 1000, 1999, 2000, 2999, 3000, 9999, 10_000, -2000, 59_000, 4_000_000,
]

pub type Delay = Int where 0 <= it < delays_ms.size

// How many of the speaker's keystrokes were lost just before this one.
const losses = [0, 0, 0, 0, 0, 1, 2, 1000]
pub type Loss = Int where 0 <= it < losses.size

pub data Step { person: Person, delay: Delay, loss: Loss, press: Press }

pub fn heard_in(steps: [Step]) -> List<Heard> {
  var heard = Person.all.map(person => Heard { name: person.name, keystrokes: [] }), at = 0
  for step in steps {
    at = (at + delays_ms[step.delay]).abs()
    edit keystrokes = heard[Int(step.person)].keystrokes
    number = (keystrokes.last()?.number else -1) + 1 + losses[step.loss]
    keystrokes.push(Keystroke { number, at, key: step.press.key })
  }

  heard
}

// What follows a hang-up is left out, so without this, few drawn calls would be long.
pub fn without_early_hang_ups(steps: [Step]) -> List<Step> {
  var kept = List<Step>()
  for index, step in steps {
    is_early = step.press == :hang_up and steps[index + 1..].any(it => it.person == step.person)
    if not is_early { kept.push(step) }
  }

  kept
}

// A burst makes several keys in a row, since single ones seldom erase all the way back to an Enter.
pub table Burst | presses: List<Press> {
  word          | [:letter, :letter]
  line          | [:letter, :enter]
  blank_line    | [:space, :enter]
  space         | [:space]
  erase         | [:backspace]
  erase_two     | [:backspace, :backspace]
  correct       | [:backspace, :letter]
}

pub fn steps_of(person: Person, delay: Delay, loss: Loss, burst: Burst) -> List<Step> {
  List.filled_by(burst.presses.size, index => {
    Step { person, delay, loss: if index == 0 { loss } else { 0 }, press: burst.presses[index] }
  })
}

// Someone erases a little and types a little, which makes far more notes than single keys do.
pub type FewKeys = Int where 0 <= it <= 4
pub type Addition = letter | other_letter | space | enter
pub type Additions = List<Addition> where it.size <= 4
pub data Edit { person: Person, delay: Delay, loss: Loss, erases: FewKeys, adds: Additions }

// Each person has two letters of their own for each position in their text. So a letter can't pass
// for another, and yet some text is retyped just as it was.
pub fn heard_editing(edits: [Edit]) -> List<Heard> {
  var heard = Person.all.map(person => Heard { name: person.name, keystrokes: [] }), at = 0
  var sizes = Person.all.map(_ => 0)
  for Edit { person, delay, loss, erases, adds } in edits {
    edit size = sizes[Int(person)]
    var pressed = List.filled(erases, Key.backspace)
    size = max(size - erases, 0)
    for addition in adds {
      code = 0x4e00 + (size * 3 + Int(person)) * 2 + if addition == :letter { 0 } else { 1 }
      letter = Char.of(u32(code)) else panic("it's a Han letter")
      pressed.push(match addition {
        :letter | :other_letter => :character("{letter}")
        :space => :character(" ")
        :enter => :enter
      })

      size += 1
    }

    at = (at + delays_ms[delay]).abs()
    edit keystrokes = heard[Int(person)].keystrokes
    first = (keystrokes.last()?.number else -1) + 1 + losses[loss]
    for index, key in pressed {
      keystrokes.push(Keystroke { number: first + index, at, key })
      at += 1
    }
  }

  heard
}
