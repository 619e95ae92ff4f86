// Packs keystrokes into packets, each of which repeats what was new in the few before it.
import json { Json }
import ./keys { Keystroke, Name }

// What's typed in one interval is sent together at its end. RFC 4103 recommends this length.
const interval_ms = 300

// How many later packets repeat a keystroke.
pub type Copies = Int where 0 <= it <= 9

pub data Packet { speaker: Name, sent: Int, copies: List<Keystroke>, new: List<Keystroke> }

pub Packet is Json { is_saved = true }

// A copy with a wrong number would pass for another keystroke, and so be applied twice.
pub fn Packet.is_numbered_in_order(self) -> Bool {
  carried = @copies + @new
  for index in 1..carried.size {
    if carried[index].number != carried[index - 1].number + 1 { return false }
  }

  true
}

// Returns everyone's packets, in the order that they're sent.
pub fn send_all(typing: Map<Name, List<Keystroke>>, copies: Copies) -> List<Packet> {
  var packets = List<Packet>()
  for speaker, keystrokes in typing { packets.append(send(speaker, keystrokes, copies)) }
  packets.sort_by(packet => packet.sent)
  packets
}

// A speaker who stops typing still sends until all copies are out, and then sends nothing.
fn send(speaker: Name, keystrokes: [Keystroke], copies: Copies) -> List<Packet> {
  var by_time = Map<Int, Packet>()
  for keystroke in keystrokes {
    for age in 0..copies + 1 {
      sent = (keystroke.at / interval_ms + 1 + age) * interval_ms
      edit packet = by_time.get_or_insert(sent, Packet { speaker, sent, copies: [], new: [] })
      if age == 0 { packet.new.push(keystroke) } else { packet.copies.push(keystroke) }
    }
  }

  by_time.values()
}
