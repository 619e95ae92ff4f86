// Rule 7 in NOTES.md, from the keystrokes that arrived to the turns that are about to be printed.
// It's worded without pauses or passages, so it would catch a mistake in the rules for those.
part of call

// When people take turns and nothing is erased or lost, whatever is printed in an earlier turn was
// typed no later than whatever is printed in a later one. Blanks are left out, since those at the
// start of a reply stay in the speaker's previous turn.
pub proof fn replies_are_in_order(call: Call, notes: [Millis], i: Size, a: Size, j: Size, b: Size) {
  require every _, inbox in call.inboxes { is_intact(inbox) }
  require takes_turns(call)

  spec speeches = call.speeches()
  spec printed = turns.arrange(speeches, notes)

  require i < j < printed.size, a < printed[i].symbols.size, b < printed[j].symbols.size
  require not screen.is_blank(printed[i].symbols[a])

  claim when_typed(call, printed[i], a) is some(earlier)
    and when_typed(call, printed[j], b) is some(later)
    and earlier <= later

  one = printed[i].speaker
  other = printed[j].speaker
  speech_is_as_typed(call, speeches, one)
  speech_is_as_typed(call, speeches, other)
  if one != other {
    pauses_are_answered(
      call,
      one,
      other,
      turns.pieces_of(speeches, one),
      turns.pieces_of(speeches, other),
    )
  }

  turns.printed_as_typed(speeches, notes, i, a, j, b)
}

// All of the keystrokes arrived, up to the hang-up. None is a backspace, and time never goes back.
spec fn is_intact(inbox: Inbox) -> Bool {
  count = inbox.by_number.size
  count > 0
    and (every number in 0..count { inbox.by_number.has(number) })
    and every number, keystroke in inbox.by_number {
      number < count
        and keystroke.key is not :backspace
        and (keystroke.key is :hang_up) == (number == count - 1)
        and every other, later in inbox.by_number { other < number or keystroke.at <= later.at }
    }
}

// Turns are a second or more apart, and have two keys or more. So each key has another of its
// speaker's just before or after it, with nobody else's in between.
spec fn takes_turns(call: Call) -> Bool {
  every speaker, inbox in call.inboxes {
    others = times_of_others(call.inboxes, speaker)
    every number, keystroke in inbox.by_number {
      keystroke.key is :hang_up
        or (others.all(at => at <= keystroke.at - 1000 or at >= keystroke.at + 1000)
          and (is_in_one_turn(inbox, number - 1, others) or is_in_one_turn(inbox, number, others)))
    }
  }
}

// This key and the speaker's next have none of the others' keys between them.
spec fn is_in_one_turn(inbox: Inbox, number: Int, others: [Millis]) -> Bool {
  inbox.by_number.get(number) is some(first)
    and inbox.by_number.get(number + 1) is some(second)
    and second.key is not :hang_up
    and not others.any(at => first.at <= at <= second.at)
}

// When a symbol in a turn was typed, or none if it isn't what the speaker typed at that place.
spec fn when_typed(call: Call, turn: turns.Turn, index: Size) -> Millis? {
  inbox = call.inboxes.get(turn.speaker) else return none
  keystroke = inbox.by_number.get(turn.position + index) else return none
  if turn.symbols.get(index) is some(symbol) and is_typed_by(symbol, keystroke.key) {
    keystroke.at
  } else {
    none
  }
}

spec fn is_typed_by(symbol: screen.Symbol, key: keys.Key) -> Bool {
  match symbol {
    :character(character) => key == :character(character)
    :line_break => key is :enter
    :mark(_) => false
  }
}
