// Rule 7 in NOTES.md, from the keystrokes that arrived to the turns that are about to be printed.
// It's worded without pauses or passages, so it would catch a mistake in the rules for those.
part of call

// When people take turns and nothing is erased or lost, whatever is printed in an earlier turn was
// typed no later than whatever is printed in a later one. Blanks are left out, since those that a
// speaker resumes with stay in their previous turn.
pub proof fn taken_turns_are_in_order(
  call: Call,
  notes: [Millis],
  i: Size,
  a: Size,
  j: Size,
  b: Size,
) {
  require every _, inbox in call.inboxes { is_intact(inbox) }
  require takes_turns(call)

  spec speeches = call.speeches()
  spec printed = turns.arrange(speeches, notes)

  require i < j < printed.size, a < printed[i].symbols.size, b < printed[j].symbols.size
  require not screen.is_blank(printed[i].symbols[a])

  claim when_typed(call, printed[i], a) is some(earlier)
    and when_typed(call, printed[j], b) is some(later)
    and earlier <= later

  one = printed[i].speaker
  other = printed[j].speaker
  speech_is_as_typed(call, speeches, one)
  speech_is_as_typed(call, speeches, other)
  if one != other {
    pauses_are_answered(
      call,
      one,
      other,
      turns.pieces_of(speeches, one),
      turns.pieces_of(speeches, other),
    )
  }

  turns.printed_as_typed(speeches, notes, i, a, j, b)
}

// All of the keystrokes arrived, up to the hang-up. None is a backspace, and time never goes back.
spec fn is_intact(inbox: Inbox) -> Bool {
  count = inbox.by_number.size
  count > 0
    and (every number in 0..count { inbox.by_number.has(number) })
    and every number, keystroke in inbox.by_number {
      number < count
        and keystroke.key is not :backspace
        and (keystroke.key is :hang_up) == (number == count - 1)
        and every other, later in inbox.by_number { other < number or keystroke.at <= later.at }
    }
}

// Turns are a second or more apart, and have two keys or more. So each key has another of its
// speaker's just before or after it, with nobody else's in between.
spec fn takes_turns(call: Call) -> Bool {
  every speaker, inbox in call.inboxes {
    others = times_of_others(call.inboxes, speaker)
    every number, keystroke in inbox.by_number {
      keystroke.key is :hang_up
        or (others.all(at => at <= keystroke.at - 1000 or at >= keystroke.at + 1000)
          and (is_in_one_turn(inbox, number - 1, others) or is_in_one_turn(inbox, number, others)))
    }
  }
}

// This key and the speaker's next have none of the others' keys between them.
spec fn is_in_one_turn(inbox: Inbox, number: Int, others: [Millis]) -> Bool {
  inbox.by_number.get(number) is some(first)
    and inbox.by_number.get(number + 1) is some(second)
    and second.key is not :hang_up
    and not others.any(at => first.at <= at <= second.at)
}

// When a symbol in a turn was typed, or none if it isn't what the speaker typed at that place.
spec fn when_typed(call: Call, turn: turns.Turn, index: Size) -> Millis? {
  inbox = call.inboxes.get(turn.speaker) else return none
  keystroke = inbox.by_number.get(turn.position + index) else return none
  if turn.symbols.get(index) is some(symbol) and is_typed_by(symbol, keystroke.key) {
    keystroke.at
  } else {
    none
  }
}

spec fn is_typed_by(symbol: screen.Symbol, key: keys.Key) -> Bool {
  match symbol {
    :character(character) => key == :character(character)
    :line_break => key is :enter
    :mark(_) => false
  }
}

// There's a piece for each keystroke but the hang-up, with its time and the pause before it.
spec fn mirrors(pieces: [Piece], inbox: Inbox, others: [Millis]) -> Bool {
  every number, piece in pieces {
    inbox.by_number.get(number) is some(keystroke)
      and piece.at == keystroke.at
      and piece.first_at == keystroke.at
      and is_typed_by(piece.symbol, keystroke.key)
      and (number == 0
        or piece.pause.is_answered == pauses.is_answer(others, pieces[number - 1].at, piece.at))
  }
}

spec fn is_key(call: Call, speaker: Name, number: Int) -> Bool {
  call.inboxes.get(speaker) is some(inbox)
    and inbox.by_number.get(number) is some(it)
    and it.key is not :hang_up
}

proof fn speech_is_as_typed(call: Call, speeches: [Speech], speaker: Name) {
  require call.inboxes.has(speaker), is_intact(call.inboxes[speaker])
  require speeches == call.speeches()

  spec pieces = turns.pieces_of(speeches, speaker)
  claim mirrors(pieces, call.inboxes[speaker], times_of_others(call.inboxes, speaker))
  claim turns.never_goes_back(pieces) and turns.is_uncorrected(pieces)

  inbox = call.inboxes[speaker]
  others = times_of_others(call.inboxes, speaker)
  events = inbox.events()
  prove every i in 0..events.size {
    inbox.by_number.get(i) is some(it) and events[i] == :keystroke(it)
  } by {
    nothing_is_a_gap(inbox, events, i)
  }

  replayed_as_typed(inbox, events[..events.size - 1], others)
}

proof fn nothing_is_a_gap(inbox: Inbox, events: [screen.Event], i: Size) {
  require is_intact(inbox), events == inbox.events(), i < events.size
  claim inbox.by_number.get(i) is some(it) and events[i] == :keystroke(it)

  if i > 0 { nothing_is_a_gap(inbox, events, i - 1) }
  if inbox.by_number.get(i) is some(keystroke)
      and events.find(:keystroke(keystroke)) is some(found) {
    if found < i { nothing_counts_twice(events, found, i, i) }
    if found > i { nothing_counts_twice(events, i, found, i) }
  }
}

proof fn replayed_as_typed(inbox: Inbox, events: [screen.Event], others: [Millis]) {
  require every i, event in events {
    inbox.by_number.get(i) is some(it)
      and event == :keystroke(it)
      and it.key is :character(_) | :enter
  }

  spec progress = screen.replayed(events, (start, end) => pauses.is_answer(others, start, end))
  claim progress.pieces.size == events.size and not progress.pause.is_answered
  claim progress.erased_first_at is none
  claim mirrors(progress.pieces, inbox, others)

  if events.size > 0 { replayed_as_typed(inbox, events[..events.size - 1], others) }
}

proof fn pauses_are_answered(call: Call, one: Name, other: Name, pieces: [Piece], theirs: [Piece]) {
  require call.inboxes.has(one), call.inboxes.has(other), one != other
  require is_intact(call.inboxes[one]), is_intact(call.inboxes[other]), takes_turns(call)
  require mirrors(pieces, call.inboxes[one], times_of_others(call.inboxes, one))
  require mirrors(theirs, call.inboxes[other], times_of_others(call.inboxes, other))
  require turns.never_goes_back(pieces)
  claim turns.is_orderly(pieces, theirs)

  prove every i in 1..pieces.size {
    every k in 0..theirs.size {
      if pieces[i - 1].at <= theirs[k].at <= pieces[i].at { pieces[i].pause.is_answered }
    }
  } by {
    key_in_pause_answers_it(call, one, i, other, k)
  }
}

// A key in someone's pause has a neighbor in its turn, which has to be in that pause too.
proof fn key_in_pause_answers_it(call: Call, one: Name, i: Size, other: Name, k: Size) {
  require is_key(call, one, i - 1), is_key(call, one, i), is_key(call, other, k), one != other
  require is_intact(call.inboxes[one]), is_intact(call.inboxes[other]), takes_turns(call)

  spec start = call.inboxes[one].by_number[i - 1].at
  spec end = call.inboxes[one].by_number[i].at

  require start <= call.inboxes[other].by_number[k].at <= end

  claim pauses.is_answer(times_of_others(call.inboxes, one), start, end)

  inbox = call.inboxes[other]
  others_hear(call, one, i - 1, other)
  others_hear(call, one, i, other)
  first = if is_in_one_turn(inbox, k, times_of_others(call.inboxes, other)) { k } else { k - 1 }

  // The pause's own ends are others' keys to this speaker, so the pair can't straddle either.
  prove start <= inbox.by_number[first].at <= inbox.by_number[first + 1].at <= end
  two_keys_count(inbox, first, start, end)
  others_count(call.inboxes, other, one, start, end)
}

proof fn others_hear(call: Call, speaker: Name, number: Int, listener: Name) {
  require is_key(call, speaker, number), is_intact(call.inboxes[speaker]), speaker != listener
  claim times_of_others(call.inboxes, listener).has(call.inboxes[speaker].by_number[number].at)

  inbox = call.inboxes[speaker]
  at = inbox.by_number[number].at
  prove inbox.times_pressed().has(at)
}

proof fn others_count(
  inboxes: Map<Name, Inbox>,
  speaker: Name,
  listener: Name,
  start: Int,
  end: Int,
) {
  require inboxes.has(speaker), speaker != listener
  claim times_of_others(inboxes, listener).count(at => start <= at <= end)
    >= inboxes[speaker].times_pressed().count(at => start <= at <= end)

  entries = inboxes.entry_list().filter(entry => entry.key != listener)
  if entries.find_where(entry => entry.key == speaker) is some(i) {
    prove entries == entries[..i] + [entries[i]] + entries[i + 1..]
  }
}

proof fn two_keys_count(inbox: Inbox, first: Int, start: Int, end: Int) {
  require is_intact(inbox)
  require every number in first..first + 2 {
    inbox.by_number.get(number) is some(it) and it.key is not :hang_up and start <= it.at <= end
  }

  claim inbox.times_pressed().count(at => start <= at <= end) >= 2

  kept = inbox.by_number.values().filter(it => it.key is not :hang_up and start <= it.at <= end)
  prove kept.has(inbox.by_number[first]) and kept.has(inbox.by_number[first + 1])
  prove kept.size >= 2
}
