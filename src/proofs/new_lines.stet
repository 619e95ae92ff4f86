// Rule 8 in NOTES.md, from the keystrokes that arrived to the turns that are about to be printed.
// It's worded without corrections or pauses, so it would catch a mistake in the rules for those.
part of call

// No turn that's printed below the start of a line had begun before that start was typed.
pub proof fn new_lines_are_in_order(
  call: Call,
  notes: [Millis],
  i: Size,
  a: Size,
  j: Size,
  enter: Size,
  kept: Size,
) {
  spec speeches = call.speeches()
  spec printed = turns.arrange(speeches, notes)

  require i < j < printed.size, a < printed[i].symbols.size

  spec events = call.inboxes[printed[i].speaker].events()
  spec position = printed[i].position + a

  require leaves_words_alone(events, enter, kept)
  require is_first_to_read(screen.left_standing(events), kept, position)

  claim turns.pieces_of(speeches, printed[i].speaker)[position].at <= printed[j].at

  speaker = printed[i].speaker
  place_stays(events, times_of_others(call.inboxes, speaker), enter, kept)
  turns.passages_start_in_order(speeches, notes, i, a, j)
}

// The speaker pressed Enter when all their words were in the first `kept` symbols, and never
// afterward erased any of those.
spec fn leaves_words_alone(events: [screen.Event], enter: Size, kept: Size) -> Bool {
  some(:keystroke(Keystroke { key: :enter, .. })) = events.get(enter) else return false
  text = screen.left_standing(events[..enter])
  is_all_blank(text, kept, text.size)
    and every end in enter..events.size + 1 { screen.left_standing(events[..end]).size >= kept }
}

spec fn is_first_to_read(text: [screen.Symbol], from: Size, position: Int) -> Bool {
  from <= position < text.size
    and is_all_blank(text, from, position)
    and not screen.is_blank(text[position])
}

// The first thing to read after an Enter begins a line. Until there is one, the next will.
proof fn place_stays(events: [screen.Event], others: [Millis], enter: Size, kept: Size) {
  require leaves_words_alone(events, enter, kept)

  spec progress = screen.replayed(events, (start, end) => pauses.is_answer(others, start, end))
  spec text = screen.left_standing(events)
  claim if is_all_blank(text, kept, text.size) { progress.is_new_line }
  claim every position, piece in progress.pieces {
    if is_first_to_read(text, kept, position) { piece.begins_line }
  }

  earlier = events[..events.size - 1]
  screen.same_text(events, (start, end) => pauses.is_answer(others, start, end))
  screen.same_text(earlier, (start, end) => pauses.is_answer(others, start, end))
  if enter < earlier.size { place_stays(earlier, others, enter, kept) }
}
