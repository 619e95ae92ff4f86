// A saved call has one JSON object on each line: a header, and then the packets.
import json { Json }
import ./call { Call }
import ./keys { Keystroke, Name }
import ./packets { Copies, Packet }

// The header lists the speakers, so that one whose every packet is lost still gets a mark.
data Header { speakers: List<Name> }

Header is Json { is_saved = true }

// Every call numbers its keystrokes from 0, so another call's would pass for copies of this one's.
pub data SecondHeader {}

pub type Damage = unreadable(json.Error) | misnumbered | unknown_speaker | contradiction

pub Damage is Shown {
  fn text(self) -> LogLine {
    match self {
      :unreadable(error) => "a damaged packet was treated as lost: {error}"
      :misnumbered => "a damaged packet was treated as lost: its numbers don't count up"
      :unknown_speaker => "a packet was left out, since its speaker isn't in the header"
      :contradiction => "a keystroke differs from its earlier copy, which was kept"
    }
  }
}

pub fn write<E>(typing: Map<Name, List<Keystroke>>, copies: Copies, add: fn([u8]) fails E) {
  proved require every _, keystrokes in typing { keys.is_as_typed(keystrokes) }

  add("{json.encode(Header { speakers: typing.keys() })}\n")
  for packet in packets.send_all(typing, copies) { add("{json.encode(packet)}\n") }
}

// Returns the call before any packet has arrived, or none if the line isn't a header.
pub fn read_header(line: [u8]) -> Call? {
  header = try json.try_decode<Header>(try line.utf8())
  Call(header.speakers)
}

pub fn read_packet(edit receiver: Call, line: [u8]) -> Damage? {
  if line.trim().is_empty() { return none }
  packet = json.decode<Packet>(line) catch e {
    if is_later_header(line) { fail SecondHeader {} }
    return :unreadable(e)
  }

  if not packet.is_numbered_in_order() { return :misnumbered }
  match receiver.receive(packet) {
    :accepted => none
    :unknown_speaker => :unknown_speaker
    :contradiction => :contradiction
  }
}

// A file that was added to the end of another still has any byte-order mark that it began with.
fn is_later_header(line: [u8]) -> Bool {
  read_header(line.strip_prefix("\u{feff}") else line) is not none
}
