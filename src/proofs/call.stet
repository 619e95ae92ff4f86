part of call

proof fn others_are_the_rest(inboxes: Map<Name, Inbox>, speaker: Name) {
  require inboxes.has(speaker)
  claim is_permutation(
    times_in(inboxes.entry_list()),
    inboxes[speaker].times_pressed() + times_of_others(inboxes, speaker),
  )

  entries = inboxes.entry_list()
  if entries.find_where(entry => entry.key == speaker) is some(i) {
    before = entries[..i]
    after = entries[i + 1..]
    prove entries == before + [entries[i]] + after
    prove entries.filter(entry => entry.key != speaker) == before + after
  }
}

// There's a piece for each keystroke but the hang-up, with its time and the pause before it.
spec fn mirrors(pieces: [Piece], inbox: Inbox, others: [Millis]) -> Bool {
  every number, piece in pieces {
    inbox.by_number.get(number) is some(keystroke)
      and piece.at == keystroke.at
      and piece.first_at == keystroke.at
      and is_typed_by(piece.symbol, keystroke.key)
      and (number == 0
        or piece.pause.is_answered == pauses.is_answer(others, pieces[number - 1].at, piece.at))
  }
}

proof fn speech_is_as_typed(call: Call, speeches: [Speech], speaker: Name) {
  require call.inboxes.has(speaker), is_intact(call.inboxes[speaker])
  require speeches == call.speeches()

  spec pieces = turns.pieces_of(speeches, speaker)
  claim mirrors(pieces, call.inboxes[speaker], times_of_others(call.inboxes, speaker))
  claim turns.never_goes_back(pieces) and turns.is_uncorrected(pieces)

  inbox = call.inboxes[speaker]
  others = times_of_others(call.inboxes, speaker)
  events = inbox.events()
  prove every i in 0..events.size {
    inbox.by_number.get(i) is some(it) and events[i] == :keystroke(it)
  } by {
    nothing_is_a_gap(inbox, events, i)
  }

  replayed_as_typed(inbox, events[..events.size - 1], others)
}

proof fn nothing_is_a_gap(inbox: Inbox, events: [screen.Event], i: Size) {
  require is_intact(inbox), events == inbox.events(), i < events.size
  claim inbox.by_number.get(i) is some(it) and events[i] == :keystroke(it)

  if i > 0 { nothing_is_a_gap(inbox, events, i - 1) }
  if inbox.by_number.get(i) is some(keystroke)
      and events.find(:keystroke(keystroke)) is some(found) {
    if found < i { nothing_counts_twice(events, found, i, i) }
    if found > i { nothing_counts_twice(events, i, found, i) }
  }
}

proof fn replayed_as_typed(inbox: Inbox, events: [screen.Event], others: [Millis]) {
  require every i, event in events {
    inbox.by_number.get(i) is some(it)
      and event == :keystroke(it)
      and it.key is :character(_) | :enter
  }

  spec progress = screen.replayed(events, (start, end) => pauses.is_answer(others, start, end))
  claim progress.pieces.size == events.size and not progress.pause.is_answered
  claim progress.erased_first_at is none
  claim mirrors(progress.pieces, inbox, others)

  if events.size > 0 { replayed_as_typed(inbox, events[..events.size - 1], others) }
}

proof fn pauses_are_answered(call: Call, one: Name, other: Name, pieces: [Piece], reply: [Piece]) {
  require call.inboxes.has(one), call.inboxes.has(other), one != other
  require is_intact(call.inboxes[one]), is_intact(call.inboxes[other]), takes_turns(call)
  require mirrors(pieces, call.inboxes[one], times_of_others(call.inboxes, one))
  require mirrors(reply, call.inboxes[other], times_of_others(call.inboxes, other))
  require turns.never_goes_back(pieces)
  claim turns.is_orderly(pieces, reply)

  prove every i in 1..pieces.size {
    every k in 0..reply.size {
      if pieces[i - 1].at <= reply[k].at <= pieces[i].at { pieces[i].pause.is_answered }
    }
  } by {
    key_in_pause_answers_it(call, one, i, other, k)
  }
}

// A key in someone's pause has a neighbor in its turn, which has to be in that pause too.
proof fn key_in_pause_answers_it(call: Call, one: Name, i: Size, other: Name, k: Size) {
  require is_key(call, one, i - 1), is_key(call, one, i), is_key(call, other, k), one != other
  require is_intact(call.inboxes[one]), is_intact(call.inboxes[other]), takes_turns(call)

  spec start = call.inboxes[one].by_number[i - 1].at
  spec end = call.inboxes[one].by_number[i].at

  require start <= call.inboxes[other].by_number[k].at <= end

  claim pauses.is_answer(times_of_others(call.inboxes, one), start, end)

  inbox = call.inboxes[other]
  others_hear(call, one, i - 1, other)
  others_hear(call, one, i, other)
  first = if is_in_one_turn(inbox, k, times_of_others(call.inboxes, other)) { k } else { k - 1 }

  // The pause's own ends are others' keys to this speaker, so the pair can't straddle either.
  prove start <= inbox.by_number[first].at <= inbox.by_number[first + 1].at <= end
  two_keys_count(inbox, first, start, end)
  others_count(call.inboxes, other, one, start, end)
}

spec fn is_key(call: Call, speaker: Name, number: Int) -> Bool {
  call.inboxes.get(speaker) is some(inbox)
    and inbox.by_number.get(number) is some(it)
    and it.key is not :hang_up
}

proof fn others_hear(call: Call, speaker: Name, number: Int, listener: Name) {
  require is_key(call, speaker, number), is_intact(call.inboxes[speaker]), speaker != listener
  claim times_of_others(call.inboxes, listener).has(call.inboxes[speaker].by_number[number].at)

  inbox = call.inboxes[speaker]
  at = inbox.by_number[number].at
  prove inbox.times_pressed().has(at)
}

proof fn others_count(
  inboxes: Map<Name, Inbox>,
  speaker: Name,
  listener: Name,
  start: Int,
  end: Int,
) {
  require inboxes.has(speaker), speaker != listener
  claim times_of_others(inboxes, listener).count(at => start <= at <= end)
    >= inboxes[speaker].times_pressed().count(at => start <= at <= end)

  entries = inboxes.entry_list().filter(entry => entry.key != listener)
  if entries.find_where(entry => entry.key == speaker) is some(i) {
    prove entries == entries[..i] + [entries[i]] + entries[i + 1..]
  }
}

proof fn two_keys_count(inbox: Inbox, first: Int, start: Int, end: Int) {
  require is_intact(inbox)
  require every number in first..first + 2 {
    inbox.by_number.get(number) is some(it) and it.key is not :hang_up and start <= it.at <= end
  }

  claim inbox.times_pressed().count(at => start <= at <= end) >= 2

  kept = inbox.by_number.values().filter(it => it.key is not :hang_up and start <= it.at <= end)
  prove kept.has(inbox.by_number[first]) and kept.has(inbox.by_number[first + 1])
  prove kept.size >= 2
}

// The first thing to read after an Enter begins a line. Until there is one, the next will.
proof fn place_stays(events: [screen.Event], others: [Millis], enter: Size, kept: Size) {
  require leaves_words_alone(events, enter, kept)

  spec progress = screen.replayed(events, (start, end) => pauses.is_answer(others, start, end))
  spec text = screen.left_standing(events)
  claim if is_all_blank(text, kept, text.size) { progress.is_new_line }
  claim every position, piece in progress.pieces {
    if is_first_to_read(text, kept, position) { piece.begins_line }
  }

  earlier = events[..events.size - 1]
  screen.same_text(events, (start, end) => pauses.is_answer(others, start, end))
  screen.same_text(earlier, (start, end) => pauses.is_answer(others, start, end))
  if enter < earlier.size { place_stays(earlier, others, enter, kept) }
}

// Nothing that's typed after a long pause takes its time from what was erased before it.
proof fn old_erasing_is_forgotten(
  events: [screen.Event],
  others: [Millis],
  resumed: Size,
  earliest: Millis,
) {
  require starts_afresh(events, others, resumed, earliest)

  spec progress = screen.replayed(events, (start, end) => pauses.is_answer(others, start, end))
  spec kept = untouched(events, resumed)
  claim if progress.erased_first_at is some(at) { at >= earliest }
  claim every position, piece in progress.pieces {
    if position >= kept { piece.first_at >= earliest }
  }

  earlier = events[..events.size - 1]
  screen.same_text(events, (start, end) => pauses.is_answer(others, start, end))
  screen.same_text(earlier, (start, end) => pauses.is_answer(others, start, end))
  untouched_is_the_same(earlier, resumed)
  if resumed < earlier.size { old_erasing_is_forgotten(earlier, others, resumed, earliest) }
}

proof fn untouched_is_the_same(events: [screen.Event], since: Size) {
  require since <= events.size

  spec kept = untouched(events, since)
  spec before = screen.left_standing(events[..since])
  spec after = screen.left_standing(events)
  claim 0 <= kept <= min(before.size, after.size) and before[..kept] == after[..kept]

  if since < events.size { untouched_is_the_same(events[..events.size - 1], since) }
}
