part of turns

spec fn precedes(a: Turn, b: Turn) -> Bool { a.at <= b.at and a.position < b.position }

spec fn is_in_own_order(turns: [Turn]) -> Bool {
  every j in 0..turns.size {
    every i in 0..j {
      turns[i].speaker != turns[j].speaker or precedes(turns[i], turns[j])
    }
  }
}

proof fn own_order_is_unique(one: [Turn], other: [Turn], speaker: Name) {
  require is_in_own_order(one), is_in_own_order(other), is_permutation(one, other)
  claim turns_by(one, speaker) == turns_by(other, speaker)

  own_turns_ascend(one, speaker)
  own_turns_ascend(other, speaker)
  permutation_filter(one, other, turn => turn.speaker == speaker)
  same_members_sorted(
    turns_by(one, speaker),
    turns_by(other, speaker),
    (a, b) => a.position < b.position,
  )
}

proof fn own_turns_ascend(turns: [Turn], speaker: Name) {
  require is_in_own_order(turns)
  claim turns_by(turns, speaker).strictly_sorted((a, b) => a.position < b.position)

  if turns.size > 0 { own_turns_ascend(turns[..turns.size - 1], speaker) }
}

spec fn is_passage(turn: Turn, pieces: [Piece]) -> Bool {
  is_excerpt(turn, pieces)
    and passage_at(pieces, end_of(turn) - 1) == turn.at
    and passage_first_at(pieces, end_of(turn) - 1) == turn.first_at
}

spec fn is_gapless(turns: [Turn]) -> Bool {
  every i in 1..turns.size { turns[i].position == end_of(turns[i - 1]) }
}

spec fn own_turns_touch(turns: [Turn]) -> Bool {
  every j in 0..turns.size {
    every i in 0..j {
      if is_own_next(turns, i, j) { turns[j].position == end_of(turns[i]) }
    }
  }
}

spec fn are_passages(turns: [Turn], speeches: [Speech]) -> Bool {
  (every turn in turns {
    is_passage(turn, pieces_of(speeches, turn.speaker))
      and turn.rank == rank_of(speeches, turn.speaker)
  }) and every speaker: Name { is_gapless(turns_by(turns, speaker)) }
}

spec fn is_in_rank_order(turns: [Turn], speeches: [Speech]) -> Bool {
  every j in 0..turns.size {
    every i in 0..j {
      rank_of(speeches, turns[i].speaker) <= rank_of(speeches, turns[j].speaker)
    }
  }
}

spec fn are_passages_in_time_order(turns: [Turn], speeches: [Speech]) -> Bool {
  every i in 1..turns.size {
    a = turns[i - 1]
    b = turns[i]
    a.at < b.at or (a.at == b.at and rank_of(speeches, a.speaker) <= rank_of(speeches, b.speaker))
  }
}

spec fn are_turns_in_time_order(turns: [Turn]) -> Bool {
  every j in 0..turns.size {
    every i in 0..j {
      not is_before(turns[j].at, turns[j].rank, turns[i].at, turns[i].rank)
    }
  }
}

// `latest` has the index of each speaker's last turn.
spec fn has_latest(latest: Map<Name, Size>, turns: [Turn]) -> Bool {
  (every speaker, own in latest { own < turns.size and turns[own].speaker == speaker })
    and every i, turn in turns { latest.get(turn.speaker) is some(own) and i <= own }
}

proof fn follows_own(turns: [Turn], i: Size) {
  require i < turns.size, is_gapless(turns_by(turns, turns[i].speaker))
  claim if turns_by(turns[..i], turns[i].speaker).last() is some(last) {
    turns[i].position == end_of(last)
  }
}

proof fn last_turn_grows(before: [Turn], after: [Turn], own: Size, passage: Turn, speaker: Name) {
  require own < before.size, after.size == before.size
  require every i, turn in before { i == own or after[i] == turn }
  require every i, turn in before { i <= own or turn.speaker != passage.speaker }
  require before[own].speaker == passage.speaker, after[own].speaker == passage.speaker
  require after[own].symbols == before[own].symbols + passage.symbols
  claim said_by(after, speaker) == said_by(before, speaker) + said_by([passage], speaker)

  size = before.size - 1
  if own < size {
    last_turn_grows(before[..size], after[..size], own, passage, speaker)
  } else {
    prove after[..size] == before[..size]
  }

  prove before == before[..size] + [before[size]]
  prove after == after[..size] + [after[size]]
}
