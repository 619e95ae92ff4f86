// Packs keystrokes into packets, each of which repeats what was new in the few before it.
part proofs/packets

import json { Json }
import ./keys { Keystroke, Name }

// What's typed in one interval is sent together at its end. RFC 4103 recommends this length.
const interval_ms = 300

// How many later packets repeat a keystroke.
pub type Copies = Int where 0 <= it <= 9

pub data Packet { speaker: Name, sent: Int, copies: List<Keystroke>, new: List<Keystroke> }

pub Packet is Json { is_saved = true }

// A copy with a wrong number would pass for another keystroke, and so be applied twice.
pub fn Packet.is_numbered_in_order(self) -> Bool {
  claim result == counts_up(@copies + @new)

  carried = @copies + @new
  for index in 1..carried.size {
    if carried[index].number != carried[index - 1].number + 1 { return false }
  }

  true
}

// Returns everyone's packets, in the order that they're sent.
pub fn send_all(typing: Map<Name, List<Keystroke>>, copies: Copies) -> List<Packet> {
  proved require every _, keystrokes in typing { keys.is_as_typed(keystrokes) }

  // There's a packet for each keystroke, and one for each of its copies.
  claim every speaker, keystrokes in typing { sends_each(result, speaker, keystrokes, copies) }

  // A packet holds all of its speaker's keystrokes that are due in it, in order, and nothing else.
  claim every packet in result {
    typing.get(packet.speaker) is some(keystrokes) and holds_what_is_due(packet, keystrokes, copies)
  }

  // So the decoder never takes one for a misnumbered packet.
  claim every packet in result { counts_up(packet.copies + packet.new) } by {
    due_keystrokes_count_up(packet, typing[packet.speaker], copies)
  }

  claim every i in 1..result.size { result[i - 1].sent <= result[i].sent }

  var packets = List<Packet>()
  for speaker, keystrokes in typing { packets.append(send(speaker, keystrokes, copies)) }
  packets.sort_by(packet => packet.sent)
  packets
}

// A speaker who stops typing still sends until all copies are out, and then sends nothing.
fn send(speaker: Name, keystrokes: [Keystroke], copies: Copies) -> List<Packet> {
  claim sends_each(result, speaker, keystrokes, copies)
  claim every packet in result {
    packet.speaker == speaker and holds_what_is_due(packet, keystrokes, copies)
  }

  var by_time = Map<Int, Packet>()
  for index, keystroke in keystrokes {
    invariant is_keyed_by_time(by_time, speaker)
    invariant every done in keystrokes[..index] {
      every age in 0..copies + 1 { by_time.has(first_sent(done) + age * 300) }
    }

    invariant every sent: Int {
      new_at(by_time, sent) == keystrokes[..index].filter(it => first_sent(it) == sent)
    }

    invariant every sent: Int {
      copies_at(by_time, sent) == keystrokes[..index].filter(it => is_repeated(it, sent, copies))
    }

    add_to_packets(edit by_time, speaker, keystroke, copies)
  }

  by_time.values()
}

fn add_to_packets(
  edit by_time: Map<Int, Packet>,
  speaker: Name,
  keystroke: Keystroke,
  copies: Copies,
) {
  proved require is_keyed_by_time(by_time, speaker)
  claim is_keyed_by_time(by_time, speaker)
  claim is_added(by_time, old by_time, keystroke, copies + 1)

  for age in 0..copies + 1 {
    invariant is_keyed_by_time(by_time, speaker)
    invariant is_added(by_time, old by_time, keystroke, age)

    sent = (keystroke.at / interval_ms + 1 + age) * interval_ms
    edit packet = by_time.get_or_insert(sent, Packet { speaker, sent, copies: [], new: [] })
    if age == 0 { packet.new.push(keystroke) } else { packet.copies.push(keystroke) }
  }
}

// A keystroke goes out at the first multiple of 300 ms that's after it.
spec fn first_sent(keystroke: Keystroke) -> Int { keystroke.at - keystroke.at % 300 + 300 }

spec fn is_repeated(keystroke: Keystroke, sent: Int, copies: Int) -> Bool {
  sent % 300 == 0 and first_sent(keystroke) < sent <= first_sent(keystroke) + copies * 300
}

spec fn sends_each(packets: [Packet], speaker: Name, keystrokes: [Keystroke], copies: Int) -> Bool {
  every keystroke in keystrokes {
    every age in 0..copies + 1 {
      any packet in packets {
        packet.speaker == speaker and packet.sent == first_sent(keystroke) + age * 300
      }
    }
  }
}

spec fn holds_what_is_due(packet: Packet, keystrokes: [Keystroke], copies: Int) -> Bool {
  packet.new == keystrokes.filter(it => first_sent(it) == packet.sent)
    and packet.copies == keystrokes.filter(it => is_repeated(it, packet.sent, copies))
}

spec fn counts_up(keystrokes: [Keystroke]) -> Bool {
  every i in 1..keystrokes.size { keystrokes[i].number == keystrokes[i - 1].number + 1 }
}
