// How the order of turns follows the order of typing, for the proofs of rules 7, 8 and 15.
part of turns

// Nobody's clock goes back, and whenever someone else types in a speaker's pause, it's answered.
pub spec fn is_orderly(pieces: [Piece], other: [Piece]) -> Bool {
  never_goes_back(pieces) and every i in 1..pieces.size {
    pieces[i].pause.is_answered or not other.any(it => pieces[i - 1].at <= it.at <= pieces[i].at)
  }
}

pub spec fn is_uncorrected(pieces: [Piece]) -> Bool {
  every piece in pieces { piece.first_at == piece.at }
}

pub spec fn never_goes_back(pieces: [Piece]) -> Bool {
  every j in 0..pieces.size {
    every i in 0..j { pieces[i].at <= pieces[j].at }
  }
}

// Of two symbols in different turns, the one that's printed first was typed first.
pub proof fn printed_as_typed(
  speeches: [Speech],
  notes: [Millis],
  i: Size,
  a: Size,
  j: Size,
  b: Size,
) {
  require has_each_speaker_once(speeches)

  spec turns = arrange(speeches, notes)

  require i < j < turns.size, a < turns[i].symbols.size, b < turns[j].symbols.size
  require not is_blank(turns[i].symbols[a])

  spec first = pieces_of(speeches, turns[i].speaker)
  spec second = pieces_of(speeches, turns[j].speaker)

  require is_uncorrected(first), never_goes_back(second)
  require turns[i].speaker == turns[j].speaker or is_orderly(first, second)

  claim first[turns[i].position + a].at <= second[turns[j].position + b].at

  earlier = turns[i].position + a
  later = turns[j].position + b
  order_carries(turns, speeches, notes, i, j)
  uncorrected_times_agree(first, end_of(turns[i]) - 1)
  passage_at_ascends(first, earlier, end_of(turns[i]) - 1)
  passage_at_ascends(second, turns[j].position, later)
  if turns[i].speaker == turns[j].speaker {
    if later < earlier { passage_at_ascends(first, later, earlier) }
  } else {
    passage_at_is_past(second, later)
    begins_after_other(first, second, earlier, later)
  }
}

// A piece that begins a passage was first typed no later than any turn that's printed below it
// began. If it's no correction, as at the start of a line, that's its own time.
pub proof fn passages_start_in_order(
  speeches: [Speech],
  notes: [Millis],
  i: Size,
  a: Size,
  j: Size,
) {
  require has_each_speaker_once(speeches)

  spec turns = arrange(speeches, notes)

  require i < j < turns.size, a < turns[i].symbols.size

  spec pieces = pieces_of(speeches, turns[i].speaker)
  spec start = turns[i].position + a

  require begins_passage(pieces, start)

  claim pieces[start].first_at <= turns[j].at

  order_carries(turns, speeches, notes, i, j)
  passage_first_at_ascends(pieces, start, end_of(turns[i]) - 1)
}

// What holds of two turns in a row holds of any two, except that they may have the same speaker.
proof fn order_carries(turns: [Turn], speeches: [Speech], notes: [Millis], i: Size, j: Size) {
  require every k in 1..turns.size { comes_next(turns[k - 1], turns[k], speeches, notes) }
  require i < j < turns.size

  spec last_first_at = passage_first_at(pieces_of(speeches, turns[i].speaker), end_of(turns[i]) - 1)
  claim is_before(last_first_at, turns[i].rank, turns[j].at, turns[j].rank)

  if j > i + 1 { order_carries(turns, speeches, notes, i, j - 1) }
}

proof fn uncorrected_times_agree(pieces: [Piece], i: Size) {
  require is_uncorrected(pieces)
  claim passage_first_at(pieces, i) == passage_at(pieces, i)

  if i > 0 { uncorrected_times_agree(pieces, i - 1) }
}

proof fn passage_at_ascends(pieces: [Piece], i: Size, j: Size) {
  require i <= j < pieces.size
  claim passage_at(pieces, i) <= passage_at(pieces, j)

  if j > i { passage_at_ascends(pieces, i, j - 1) }
}

proof fn passage_first_at_ascends(pieces: [Piece], i: Size, j: Size) {
  require i <= j < pieces.size
  claim passage_first_at(pieces, i) <= passage_first_at(pieces, j)

  if j > i { passage_first_at_ascends(pieces, i, j - 1) }
}

proof fn passage_at_is_past(pieces: [Piece], i: Size) {
  require never_goes_back(pieces), i < pieces.size
  claim passage_at(pieces, i) <= pieces[i].at

  if i > 0 { passage_at_is_past(pieces, i - 1) }
}

// After someone else has typed, the next thing to read begins a new passage.
proof fn begins_after_other(pieces: [Piece], other: [Piece], i: Size, k: Size) {
  require is_orderly(pieces, other), i < pieces.size, k < other.size
  claim if other[k].at < pieces[i].at {
    other[k].at < passage_at(pieces, i) or (is_open(pieces, i) and not shows_something(pieces, i))
  }

  if i > 0 { begins_after_other(pieces, other, i - 1, k) }
}
