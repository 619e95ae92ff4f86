// Rule 15 in NOTES.md, from the keystrokes that arrived to the turns that are about to be printed.
// It's worded without corrections, so it would catch a mistake in the rules for those.
part of call

// Say that a speaker has erased none of their earlier words since a long pause. Then what they've
// typed since, from any place where a turn can begin, is above no turn that began before that.
pub proof fn late_words_are_in_order(
  call: Call,
  notes: [Millis],
  i: Size,
  a: Size,
  j: Size,
  resumed: Size,
  earliest: Millis,
) {
  spec speeches = call.speeches()
  spec printed = turns.arrange(speeches, notes)

  require i < j < printed.size, a < printed[i].symbols.size

  spec speaker = printed[i].speaker
  spec events = call.inboxes[speaker].events()
  spec others = times_of_others(call.inboxes, speaker)
  spec position = printed[i].position + a

  require starts_afresh(events, others, resumed, earliest)
  require position >= untouched(events, resumed)
  require turns.begins_passage(turns.pieces_of(speeches, speaker), position)

  claim earliest <= printed[j].at

  old_erasing_is_forgotten(events, others, resumed, earliest)
  turns.passages_start_in_order(speeches, notes, i, a, j)
}

// The key at `resumed` ends a long pause. Nothing from there on came before `earliest`, or erased
// anything to read that stood in the pause.
spec fn starts_afresh(
  events: [screen.Event],
  others: [Millis],
  resumed: Size,
  earliest: Millis,
) -> Bool {
  some(:keystroke(Keystroke { at, key, .. })) = events.get(resumed) else return false
  start = screen.last_key_time(events[..resumed]) else return false
  text = screen.left_standing(events[..resumed])
  key is not :hang_up
    and (at - start >= 3000 or pauses.is_answer(others, start, at))
    and is_all_blank(text, untouched(events, resumed), text.size)
    and every k in resumed..events.size { time_of(events[k]) >= earliest }
}

// How much of the text that stood before an event has never been erased since.
spec fn untouched(events: [screen.Event], since: Size) -> Int {
  size = screen.left_standing(events).size
  if events.size <= since { size } else { min(untouched(events[..events.size - 1], since), size) }
}

spec fn time_of(event: screen.Event) -> Millis {
  match event {
    :keystroke(keystroke) => keystroke.at
    :gap(_, at) => at
  }
}

// Nothing that's typed after a long pause takes its time from what was erased before it.
proof fn old_erasing_is_forgotten(
  events: [screen.Event],
  others: [Millis],
  resumed: Size,
  earliest: Millis,
) {
  require starts_afresh(events, others, resumed, earliest)

  spec progress = screen.replayed(events, (start, end) => pauses.is_answer(others, start, end))
  spec kept = untouched(events, resumed)
  claim if progress.erased_first_at is some(at) { at >= earliest }
  claim every position, piece in progress.pieces {
    if position >= kept { piece.first_at >= earliest }
  }

  earlier = events[..events.size - 1]
  screen.same_text(events, (start, end) => pauses.is_answer(others, start, end))
  screen.same_text(earlier, (start, end) => pauses.is_answer(others, start, end))
  untouched_is_the_same(earlier, resumed)
  if resumed < earlier.size { old_erasing_is_forgotten(earlier, others, resumed, earliest) }
}

proof fn untouched_is_the_same(events: [screen.Event], since: Size) {
  require since <= events.size

  spec kept = untouched(events, since)
  spec before = screen.left_standing(events[..since])
  spec after = screen.left_standing(events)
  claim 0 <= kept <= min(before.size, after.size) and before[..kept] == after[..kept]

  if since < events.size { untouched_is_the_same(events[..events.size - 1], since) }
}
