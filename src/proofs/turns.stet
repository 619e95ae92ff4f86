// The terms and lemmas that lead from passages to the claims of `turns.arrange`.
part of turns

// The passage begins where one can, and all of it has the same times.
spec fn is_passage(passage: Passage, pieces: [Piece]) -> Bool {
  passage.position < passage.end <= pieces.size
    and begins_passage(pieces, passage.position)
    and passage.at == passage_at(pieces, passage.position)
    and passage.at == passage_at(pieces, passage.end - 1)
    and passage.first_at == passage_first_at(pieces, passage.position)
    and passage.first_at == passage_first_at(pieces, passage.end - 1)
}

spec fn are_passages(all: [Passage], speeches: [Speech]) -> Bool {
  (every passage in all {
    speeches.get(passage.rank) is some(speech) and is_passage(passage, speech.pieces)
  }) and every rank: Int { is_gapless(passages_by(all, rank)) }
}

spec fn is_gapless(own: [Passage]) -> Bool {
  every i in 1..own.size { own[i].position == own[i - 1].end }
}

spec fn passages_by(all: [Passage], rank: Int) -> [Passage] {
  all.filter(passage => passage.rank == rank)
}

spec fn symbols_in(passage: Passage, pieces: [Piece]) -> [Symbol] {
  if not (passage.position <= passage.end <= pieces.size) { return [] }
  pieces[passage.position..passage.end].map(piece => piece.symbol)
}

spec fn text_in(own: [Passage], pieces: [Piece]) -> [Symbol] {
  own.flat_map(passage => symbols_in(passage, pieces))
}

// Each speaker's passages are in the order of their text, and their times never go back.
spec fn is_in_own_order(all: [Passage]) -> Bool {
  every j in 0..all.size {
    every i in 0..j {
      all[i].rank != all[j].rank or (all[i].at <= all[j].at and all[i].position < all[j].position)
    }
  }
}

spec fn is_in_rank_order(all: [Passage]) -> Bool {
  every j in 0..all.size {
    every i in 0..j { all[i].rank <= all[j].rank }
  }
}

// These two are the same order, by time and then by rank. The sort gives it for neighboring
// passages, and `join` needs it of any two turns, since it looks back past other speakers'.
spec fn are_passages_in_time_order(all: [Passage]) -> Bool {
  every i in 1..all.size {
    not is_before(all[i].at, all[i].rank, all[i - 1].at, all[i - 1].rank)
  }
}

spec fn are_turns_in_time_order(turns: [Turn]) -> Bool {
  every j in 0..turns.size {
    every i in 0..j {
      not is_before(turns[j].at, turns[j].rank, turns[i].at, turns[i].rank)
    }
  }
}

spec fn own_turns_touch(turns: [Turn]) -> Bool {
  every j in 0..turns.size {
    every i in 0..j {
      if is_own_next(turns, i, j) { turns[j].position == end_of(turns[i]) }
    }
  }
}

// `latest` has the index of each speaker's last turn.
spec fn has_latest(latest: Map<Name, Size>, turns: [Turn]) -> Bool {
  (every speaker, own in latest { own < turns.size and turns[own].speaker == speaker })
    and every i, turn in turns { latest.get(turn.speaker) is some(own) and i <= own }
}

spec fn has_own_rank(turn: Turn, speeches: [Speech]) -> Bool {
  turn.rank < speeches.size and turn.rank == rank_of(speeches, turn.speaker)
}

// Each speaker's turns hold just the text of their passages.
spec fn holds_text_of(turns: [Turn], all: [Passage], speeches: [Speech]) -> Bool {
  every rank, speech in speeches {
    said_by(turns, speech.speaker) == text_in(passages_by(all, rank), speech.pieces)
  }
}

// This speaker's turns have gained these symbols, and nobody else's text has changed.
spec fn has_added(after: [Turn], before: [Turn], speaker: Name, symbols: [Symbol]) -> Bool {
  every other: Name {
    said_by(after, other) == said_by(before, other) + if other == speaker { symbols } else { [] }
  }
}

proof fn own_order_is_unique(one: [Passage], other: [Passage], rank: Int) {
  require is_in_own_order(one), is_in_own_order(other), is_permutation(one, other)
  claim passages_by(one, rank) == passages_by(other, rank)

  own_passages_ascend(one, rank)
  own_passages_ascend(other, rank)
  permutation_filter(one, other, passage => passage.rank == rank)
  same_members_sorted(
    passages_by(one, rank),
    passages_by(other, rank),
    (a, b) => a.position < b.position,
  )
}

proof fn own_passages_ascend(all: [Passage], rank: Int) {
  require is_in_own_order(all)
  claim passages_by(all, rank).strictly_sorted((a, b) => a.position < b.position)

  if all.size > 0 { own_passages_ascend(all[..all.size - 1], rank) }
}

proof fn follows_own(all: [Passage], i: Size) {
  require i < all.size, is_gapless(passages_by(all, all[i].rank))
  claim if passages_by(all[..i], all[i].rank).last() is some(last) { all[i].position == last.end }
}

proof fn last_turn_grows(before: [Turn], after: [Turn], own: Size, symbols: [Symbol]) {
  require own < before.size, after.size == before.size
  require every i, turn in before { i == own or after[i] == turn }
  require every i, turn in before { i <= own or turn.speaker != before[own].speaker }
  require after[own].speaker == before[own].speaker
  require after[own].symbols == before[own].symbols + symbols
  claim has_added(after, before, before[own].speaker, symbols)

  size = before.size - 1
  if own < size {
    last_turn_grows(before[..size], after[..size], own, symbols)
  } else {
    prove after[..size] == before[..size]
  }

  prove before == before[..size] + [before[size]]
  prove after == after[..size] + [after[size]]
}

proof fn text_keeps_up(after: [Turn], before: [Turn], all: [Passage], i: Size, speeches: [Speech]) {
  require has_each_speaker_once(speeches), i < all.size, all[i].rank < speeches.size
  require holds_text_of(before, all[..i], speeches)

  spec speech = speeches[all[i].rank]

  require has_added(after, before, speech.speaker, symbols_in(all[i], speech.pieces))

  claim holds_text_of(after, all[..i + 1], speeches)
}
