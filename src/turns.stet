// Puts the speakers' texts into turns, so that people who type at once aren't mixed letter by
// letter.
//
// Each text is cut into passages, wherever another speaker could fairly come in. The passages are
// ordered by when they began, and a speaker's neighboring ones join up again into a turn.
part proofs/turns, proofs/reading_order

import unicode
import ./keys { Millis, Name }
import ./screen { Piece, Symbol }

// Slow typists hunt for keys, so if nobody answers, it takes a longer pause to cut a word than to
// cut between two.
const pause_between_words_ms = 3000
const pause_inside_word_ms = 10_000

// All that one speaker left standing.
pub data Speech { speaker: Name, pieces: List<Piece> }

pub data Turn {
  speaker: Name,
  at: Millis,
  position: Size,  // Where it begins in the speaker's text, which the proofs order it by.

  // The speaker's previous turn ended with a mark and a pause, so the lost text may belong to
  // either.
  follows_mark: Bool,
  symbols: List<Symbol>,
}

pub fn arrange(speeches: [Speech]) -> List<Turn> {
  proved require has_each_speaker_once(speeches)

  // The turns under a speaker's name hold exactly that speaker's text, in its order.
  claim every speech in speeches { said_by(result, speech.speaker) == readable(speech.pieces) }

  // Nobody else has a turn.
  claim every turn in result { speeches.any(speech => speech.speaker == turn.speaker) }

  // A turn begins where one can, and has the time at which it began.
  claim every turn in result { is_excerpt(turn, pieces_of(speeches, turn.speaker)) }

  // Turns are in the order that they began, and nobody has two in a row.
  claim every i in 1..result.size { comes_next(result[i - 1], result[i], speeches) }

  join(in_time_order(all_passages(speeches), proof_only(speeches)), proof_only(speeches))
}

fn all_passages(speeches: [Speech]) -> List<Turn> {
  proved require has_each_speaker_once(speeches)
  claim is_in_own_order(result)
  claim every speech in speeches { said_by(result, speech.speaker) == readable(speech.pieces) }
  claim are_passages(result, speeches) and is_in_listed_order(result, speeches)

  var all = List<Turn>()
  for index, speech in speeches {
    invariant is_in_own_order(all)
    invariant every done in speeches[..index] {
      said_by(all, done.speaker) == readable(done.pieces)
    }

    invariant every passage in all { rank(speeches, passage.speaker) < index }
    invariant are_passages(all, speeches) and is_in_listed_order(all, speeches)

    own = passages(speech)
    prove every passage in all { passage.speaker != speech.speaker }

    prove rank(speeches, speech.speaker) == index
    prove every speaker: Name {
      turns_by(all + own, speaker)
        == if speaker == speech.speaker { own } else { turns_by(all, speaker) }
    } by {
      cases speaker == speech.speaker
    }

    all.append(own)
  }

  all
}

fn in_time_order(take all: List<Turn>, speeches: ProofOnly<[Speech]>) -> List<Turn> {
  proved require is_in_own_order(all)
  proved require are_passages(all, speeches) and is_in_listed_order(all, speeches)
  claim are_passages(result, speeches)
  claim is_in_time_order(result, speeches)
  claim every speaker: Name { turns_by(result, speaker) == turns_by(old all, speaker) }

  // The sort has to be stable, since a speaker can begin two passages at the same time.
  all.sort_by(passage => passage.at)
  prove every speaker: Name { turns_by(all, speaker) == turns_by(old all, speaker) } by {
    own_order_is_unique(all, old all, speaker)
  }

  all
}

fn join(ordered: [Turn], speeches: ProofOnly<[Speech]>) -> List<Turn> {
  proved require are_passages(ordered, speeches)
  proved require is_in_time_order(ordered, speeches)
  claim every turn in result { is_excerpt(turn, pieces_of(speeches, turn.speaker)) }
  claim every i in 1..result.size { comes_next(result[i - 1], result[i], speeches) }
  claim every speaker: Name { said_by(result, speaker) == said_by(ordered, speaker) }

  var turns = List<Turn>()
  for index, passage in ordered {
    invariant every speaker: Name {
      said_by(turns, speaker) == said_by(ordered[..index], speaker)
    }

    invariant every turn in turns { is_excerpt(turn, pieces_of(speeches, turn.speaker)) }
    invariant every i in 1..turns.size { comes_next(turns[i - 1], turns[i], speeches) }
    invariant (turns.size == 0) == (index == 0)
    invariant if turns.last() is some(turn) {
      last = ordered[index - 1]
      turn.speaker == last.speaker and end_of(turn) == end_of(last) and turn.at <= last.at
    }

    proof neighbors_touch(ordered, index)
    if edit turns.last() is some(turn) and turn.speaker == passage.speaker {
      turn.symbols.extend(passage.symbols)
    } else {
      turns.push(passage)
    }
  }

  turns
}

fn passages(speech: Speech) -> List<Turn> {
  claim every passage in result { passage.speaker == speech.speaker }
  claim is_in_own_order(result)
  claim result.flat_map(passage => passage.symbols) == readable(speech.pieces)
  claim is_gapless(result) and every passage in result { is_passage(passage, speech.pieces) }

  var cut = List<Turn>(), may_cut = true, at: Millis = 0
  for index, piece in speech.pieces {
    invariant every passage in cut {
      passage.speaker == speech.speaker and passage.at <= at and passage.position < index
    }

    invariant is_in_own_order(cut)
    invariant cut.flat_map(passage => passage.symbols) == readable(speech.pieces[..index])
    invariant (cut.size == 0) == (readable(speech.pieces[..index]).size == 0)
    invariant if cut.size == 0 {
      may_cut and (index == 0 or is_blank(speech.pieces[index - 1].symbol))
    }

    invariant is_gapless(cut) and every passage in cut { is_passage(passage, speech.pieces) }
    invariant at == began(speech.pieces, index - 1)
    invariant may_cut
      == (index == 0
        or (is_open(speech.pieces, index - 1) and not begins_passage(speech.pieces, index - 1)))
    invariant if cut.last() is some(last) { end_of(last) == index and last.at == at }

    previous = speech.pieces.get(index - 1)?.symbol
    follows_mark = previous is some(:mark(_))
    if previous is some(symbol) and is_break(symbol, piece) { may_cut = true }

    // Stray spaces and Enters wait for something to read, or they'd make a turn that looks empty.
    if may_cut and (follows_mark or not is_blank(piece.symbol)) {
      at = max(at, piece.at)  // Even if a sender's clock went back, its words stay in order.
      cut.push(Turn { speaker: speech.speaker, at, position: index, follows_mark, symbols: [] })
      may_cut = false
    }

    if edit cut.last() is some(passage) { passage.symbols.push(piece.symbol) }
  }

  cut
}

fn is_break(previous: Symbol, next: Piece) -> Bool {
  claim result == can_come_in(previous, next)

  if previous is :line_break or next.pause.is_answered { return true }
  is_in_word = not is_blank(next.symbol) and not ends_word(previous)
  next.pause.ms >= if is_in_word { pause_inside_word_ms } else { pause_between_words_ms }
}

fn ends_word(symbol: Symbol) -> Bool {
  :character(character) = symbol else return true
  is_blank(symbol) or [".", "?", "!", "。", "？", "！"].has(character)
}

pub fn is_blank(symbol: Symbol) -> Bool {
  // The claims about turns let blanks be dropped, so a mark must never be one.
  claim if symbol is :mark(_) { not result }

  match symbol {
    :character(character) => unicode.trim(character).is_empty()
    :line_break => true
    :mark(_) => false
  }
}

// Where another speaker's turn can come in, in README.md's words.
spec fn can_come_in(previous: Symbol, next: Piece) -> Bool {
  is_between_words = is_blank(previous) or is_blank(next.symbol) or match previous {
    :character(character) => character is "." | "?" | "!" | "。" | "？" | "！"
    :line_break | :mark(_) => true
  }

  previous is :line_break
    or (next.pause.ms >= 3000 and is_between_words)
    or next.pause.ms >= 10_000
    or next.pause.is_answered
}

// Another speaker could come in just before this piece, or before the blanks that lead up to it.
spec fn is_open(pieces: [Piece], i: Int) -> Bool {
  decreases i

  if not (0 < i < pieces.size) { return i == 0 }
  can_come_in(pieces[i - 1].symbol, pieces[i])
    or (is_open(pieces, i - 1) and not shows_something(pieces, i - 1))
}

spec fn is_after_mark(pieces: [Piece], i: Int) -> Bool {
  pieces.get(i - 1)?.symbol is some(:mark(_))
}

spec fn shows_something(pieces: [Piece], i: Int) -> Bool {
  pieces.get(i) is some(piece) and (not is_blank(piece.symbol) or is_after_mark(pieces, i))
}

spec fn begins_passage(pieces: [Piece], i: Int) -> Bool {
  is_open(pieces, i) and shows_something(pieces, i)
}

// When the passage that holds this piece began. It's never earlier than the passage before.
spec fn began(pieces: [Piece], i: Int) -> Int {
  decreases i + 1

  piece = pieces.get(i) else return 0
  if begins_passage(pieces, i) { max(began(pieces, i - 1), piece.at) } else { began(pieces, i - 1) }
}

// Where a speaker is listed. Anyone else comes after them all, and has no pieces.
spec fn rank(speeches: [Speech], speaker: Name) -> Int {
  speeches.find_where(speech => speech.speaker == speaker) else speeches.size
}

pub spec fn pieces_of(speeches: [Speech], speaker: Name) -> [Piece] {
  if speeches.get(rank(speeches, speaker)) is some(speech) { speech.pieces } else { [] }
}

spec fn end_of(turn: Turn) -> Int { turn.position + turn.symbols.size }

// The turn is a stretch of these pieces, from the beginning of a passage.
spec fn is_excerpt(turn: Turn, pieces: [Piece]) -> Bool {
  turn.position < end_of(turn) <= pieces.size
    and (every i, symbol in turn.symbols { symbol == pieces[turn.position + i].symbol })
    and begins_passage(pieces, turn.position)
    and turn.at == began(pieces, turn.position)
    and turn.follows_mark == is_after_mark(pieces, turn.position)
}

// Even the last passage of the earlier turn began first, so no turn runs past a place where another
// was due. A tie goes to the speaker who is listed first.
spec fn comes_next(earlier: Turn, later: Turn, speeches: [Speech]) -> Bool {
  last_began = began(pieces_of(speeches, earlier.speaker), end_of(earlier) - 1)
  wins_tie = rank(speeches, earlier.speaker) < rank(speeches, later.speaker)
  earlier.speaker != later.speaker
    and earlier.at <= last_began
    and (last_began < later.at or (last_began == later.at and wins_tie))
}

spec fn turns_by(turns: [Turn], speaker: Name) -> [Turn] {
  turns.filter(turn => turn.speaker == speaker)
}

spec fn said_by(turns: [Turn], speaker: Name) -> [Symbol] {
  turns_by(turns, speaker).flat_map(turn => turn.symbols)
}

pub spec fn has_each_speaker_once(speeches: [Speech]) -> Bool {
  every j in 0..speeches.size {
    every i in 0..j { speeches[i].speaker != speeches[j].speaker }
  }
}

// A speaker's text, without any spaces and Enters at its very start.
spec fn readable(pieces: [Piece]) -> [Symbol] {
  last = pieces.last() else return []
  earlier = readable(pieces[..pieces.size - 1])
  if earlier.size == 0 and is_blank(last.symbol) { [] } else { earlier + [last.symbol] }
}
