part of packets

spec fn is_keyed_by_time(by_time: Map<Int, Packet>, speaker: Name) -> Bool {
  every sent, packet in by_time { packet.speaker == speaker and packet.sent == sent }
}

spec fn new_at(by_time: Map<Int, Packet>, sent: Int) -> [Keystroke] {
  if by_time.get(sent) is some(packet) { packet.new } else { [] }
}

spec fn copies_at(by_time: Map<Int, Packet>, sent: Int) -> [Keystroke] {
  if by_time.get(sent) is some(packet) { packet.copies } else { [] }
}

// The keystroke has gone into its first `count` packets, and nothing else has changed.
spec fn is_added(
  after: Map<Int, Packet>,
  before: Map<Int, Packet>,
  keystroke: Keystroke,
  count: Int,
) -> Bool {
  every sent: Int {
    new: [Keystroke] = if count > 0 and first_sent(keystroke) == sent { [keystroke] } else { [] }
    copies: [Keystroke] = if is_repeated(keystroke, sent, count - 1) { [keystroke] } else { [] }
    after.has(sent) == (before.has(sent) or new.size > 0 or copies.size > 0)
      and new_at(after, sent) == new_at(before, sent) + new
      and copies_at(after, sent) == copies_at(before, sent) + copies
  }
}

proof fn due_keystrokes_count_up(packet: Packet, keystrokes: [Keystroke], copies: Copies) {
  require keys.is_as_typed(keystrokes), holds_what_is_due(packet, keystrokes, copies)
  claim counts_up(packet.copies + packet.new)

  due_so_far(keystrokes, packet.sent, copies)
}

// Time only goes forward, so what's due in a packet is one run of the keystrokes.
proof fn due_so_far(keystrokes: [Keystroke], sent: Int, copies: Copies) {
  require keys.is_as_typed(keystrokes)

  spec new = keystrokes.filter(it => first_sent(it) == sent)
  spec carried = keystrokes.filter(it => is_repeated(it, sent, copies)) + new
  claim counts_up(carried)
  claim if keystrokes.last() is some(last) {
    (first_sent(last) >= sent or new.size == 0)
      and (first_sent(last) > sent
        or carried.size == 0
        or (carried.last() == last and first_sent(last) >= sent - copies * 300 and sent % 300 == 0))
  }

  if keystrokes.size > 0 { due_so_far(keystrokes[..keystrokes.size - 1], sent, copies) }
}
