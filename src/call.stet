// The receiving end of a call. Each speaker has their own inbox, and their text comes from that
// alone.
import ./inbox { Inbox }
import ./keys { Keystroke, Name }
import ./packets { Packet }
import ./pauses { Timeline }
import ./screen
import ./turns { Speech }

pub type Call { inboxes: Map<Name, Inbox> }

pub type Receipt = accepted | unknown_speaker | contradiction

pub fn Call.new(speakers: [Name]) -> Call {
  claim every speaker: Name { result.inboxes.has(speaker) == speakers.has(speaker) }
  claim every _, inbox in result.inboxes { inbox.by_number.is_empty() }

  Call { inboxes: Map.of(speakers, speaker => (speaker, Inbox.new())) }
}

// If one keystroke contradicts an earlier copy, the packet's others are still kept.
pub fn Call.receive(edit self, packet: Packet) -> Receipt {
  claim (result == :unknown_speaker) == not (old @inboxes).has(packet.speaker)
  claim @inboxes.keys() == (old @inboxes).keys()

  // A packet changes nothing of another speaker's.
  claim every other: Name {
    other == packet.speaker or identical(@inboxes.get(other), (old @inboxes).get(other))
  }

  // A copy is as good as a new keystroke, and what had already arrived stays as it was.
  claim if result != :unknown_speaker {
    has_taken_in(
      @inboxes[packet.speaker],
      (old @inboxes)[packet.speaker],
      packet.copies + packet.new,
    )
  }

  edit inbox = @inboxes.get(packet.speaker) else return :unknown_speaker
  var receipt = Receipt.accepted
  spec before = inbox
  carried = packet.copies + packet.new
  for index, keystroke in carried {
    invariant receipt != :unknown_speaker and has_taken_in(inbox, before, carried[..index])

    if not inbox.add(keystroke) { receipt = :contradiction }
  }

  receipt
}

pub fn Call.speeches(self) -> List<Speech> {
  claim result.map(speech => speech.speaker) == @inboxes.keys()
  claim turns.has_each_speaker_once(result)

  // A speaker's text comes from their own keystrokes alone.
  claim every speech in result {
    speech.pieces.map(piece => piece.symbol)
      == screen.left_standing(@inboxes[speech.speaker].events())
  }

  everyone = Timeline(@inboxes.map((_, inbox) => inbox.key_times()).join([]))
  @inboxes.map((speaker, inbox) => {
    own = Timeline(inbox.key_times())
    pieces =
      screen.replay(inbox.events(), (start, end) => pauses.is_answered(start, end, own, everyone))
    Speech { speaker, pieces }
  })
}

spec fn has_taken_in(after: Inbox, before: Inbox, carried: [Keystroke]) -> Bool {
  (every keystroke in carried { after.by_number.has(keystroke.number) })
    and (every number, kept in before.by_number { after.by_number.get(number) == kept })
    and every number, kept in after.by_number { before.by_number.has(number) or carried.has(kept) }
}
