// A saved call has one JSON object on each line: a header, and then the packets.
import json { Json }
import ./keys { Keystroke, Name }
import ./packets { Copies }

// The header lists the speakers, so that one whose every packet is lost still gets a mark.
data Header is Json { speakers: List<Name> }

pub fn write<E>(typing: Map<Name, List<Keystroke>>, copies: Copies, add: fn([u8]) fails E) {
  add("{json.encode(Header { speakers: typing.keys() })}\n")
  for packet in packets.send_all(typing, copies) { add("{json.encode(packet)}\n") }
}
