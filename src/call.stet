// The receiving end of a call. Each speaker has their own inbox, and is rebuilt from that alone.
import ./inbox { Inbox }
import ./keys { Name }
import ./packets { Packet }
import ./screen
import ./turns { Speech }

pub type Call { inboxes: Map<Name, Inbox> }

pub type Receipt = accepted | unknown_speaker | contradiction

pub fn Call.new(speakers: [Name]) -> Call {
  Call { inboxes: Map.of(speakers, speaker => (speaker, Inbox.new())) }
}

// If one keystroke contradicts an earlier copy, the packet's others are still kept.
pub fn Call.receive(edit self, packet: Packet) -> Receipt {
  edit inbox = @inboxes.get(packet.speaker) else return :unknown_speaker
  var receipt = Receipt.accepted
  for keystroke in packet.copies + packet.new {
    if not inbox.add(keystroke) { receipt = :contradiction }
  }

  receipt
}

pub fn Call.speeches(self) -> List<Speech> {
  @inboxes.map((speaker, inbox) => Speech { speaker, pieces: screen.replay(inbox.events()) })
}
