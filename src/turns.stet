// Puts the speakers' texts into turns, so that people who type at once aren't mixed letter by
// letter.
//
// Each text is cut into passages, wherever another speaker could fairly come in. The passages are
// ordered by when they began, and a speaker's neighboring ones join up again into a turn. A passage
// that was retyped joins the turn that held what it replaces, unless that whole turn was erased.
// A note about a change comes between passages just as someone else's turn would.
part proofs/turns, proofs/reading_order

import ./keys { Millis, Name }
import ./pauses { Timeline }
import ./screen { Piece, Symbol, is_blank }

// All that one speaker left standing.
pub data Speech { speaker: Name, pieces: List<Piece> }

// A speaker's pieces from `position` up to `end`, inside which nobody else can come in.
data Passage {
  rank: Size,        // The speaker's place in the header, which settles ties.
  at: Millis,        // When it began.
  first_at: Millis,  // When it first began, before any correction.
  position: Size,
  end: Size,
}

// One or more of a speaker's passages in a row, which are printed under one heading.
pub data Turn {
  speaker: Name,

  // These four are those of its first passage.
  rank: Size,
  at: Millis,
  first_at: Millis,
  position: Size,

  // Whether the speaker's text has a mark just before this turn, or just after it. Lost text has no
  // time, so it may belong to the turn on either side.
  follows_mark: Bool,
  precedes_mark: Bool,
  symbols: List<Symbol>,
}

// `notes` has the time of each note that will be printed among the turns.
pub fn arrange(speeches: [Speech], notes: [Millis] = []) -> List<Turn> {
  proved require has_each_speaker_once(speeches)

  // The turns under a speaker's name hold exactly that speaker's text, in its order.
  claim every speech in speeches { said_by(result, speech.speaker) == readable(speech.pieces) }

  // Nobody else has a turn.
  claim every turn in result { speeches.get(turn.rank)?.speaker == turn.speaker }

  // A turn begins where one can, and has the time at which it began.
  claim every turn in result { is_excerpt(turn, pieces_of(speeches, turn.speaker)) }

  // Turns are in the order that they began, and nobody has two in a row without a note between.
  claim every i in 1..result.size { comes_next(result[i - 1], result[i], speeches, notes) }
  claim every turn in result { makes_way_for_notes(turn, speeches, notes) }

  // A correction never leaves its turn. A speaker only has a new one if someone else or a note had
  // come in by the time that its text was first typed.
  claim is_only_cut_by_others(result, notes)

  // Rule 14 in NOTES.md: a mark that's right between two of a speaker's turns shows in both.
  claim every j in 0..result.size {
    every i in 0..j {
      if is_own_next(result, i, j) { share_marks(result[i], result[j]) }
    }
  }

  ordered = in_time_order(all_passages(speeches), proof_only(speeches))
  join(ordered, speeches, notes)
}

fn all_passages(speeches: [Speech]) -> List<Passage> {
  claim is_in_own_order(result)
  claim every rank, speech in speeches {
    text_in(passages_by(result, rank), speech.pieces) == readable(speech.pieces)
  }

  claim are_passages(result, speeches) and is_in_rank_order(result)

  var all = List<Passage>()
  for rank, speech in speeches {
    invariant every passage in all { passage.rank < rank }

    own = passages(speech.pieces, rank)
    prove every other: Int {
      passages_by(all + own, other) == if other == rank { own } else { passages_by(all, other) }
    } by {
      cases other == rank
    }

    all.append(own)
  }

  all
}

fn in_time_order(take all: List<Passage>, speeches: ProofOnly<[Speech]>) -> List<Passage> {
  proved require is_in_own_order(all)
  proved require are_passages(all, speeches) and is_in_rank_order(all)
  claim are_passages(result, speeches)
  claim are_passages_in_time_order(result)
  claim every rank: Int { passages_by(result, rank) == passages_by(old all, rank) }

  // The sort has to be stable, since a speaker can begin two passages at the same time.
  all.sort_by(passage => passage.at)
  prove every rank: Int { passages_by(all, rank) == passages_by(old all, rank) } by {
    own_order_is_unique(all, old all, rank)
  }

  all
}

// Each passage carries on its speaker's latest turn, or begins a new one if anything has come in.
fn join(ordered: [Passage], speeches: [Speech], notes: [Millis]) -> List<Turn> {
  proved require has_each_speaker_once(speeches)
  proved require are_passages(ordered, speeches) and are_passages_in_time_order(ordered)
  claim every turn in result { is_excerpt(turn, pieces_of(speeches, turn.speaker)) }
  claim every i in 1..result.size { comes_next(result[i - 1], result[i], speeches, notes) }
  claim every turn in result { makes_way_for_notes(turn, speeches, notes) }
  claim holds_text_of(result, ordered, speeches)
  claim every turn in result { has_own_rank(turn, speeches) }
  claim is_only_cut_by_others(result, notes) and own_turns_touch(result)

  timeline = Timeline(notes)
  var turns = List<Turn>(), latest = Map<Name, Size>()
  for index, passage in ordered {
    invariant holds_text_of(turns, ordered[..index], speeches)
    invariant every turn in turns { is_excerpt(turn, pieces_of(speeches, turn.speaker)) }
    invariant every i in 1..turns.size { comes_next(turns[i - 1], turns[i], speeches, notes) }
    invariant every turn in turns { makes_way_for_notes(turn, speeches, notes) }
    invariant every turn in turns { has_own_rank(turn, speeches) }
    invariant are_turns_in_time_order(turns) and is_only_cut_by_others(turns, notes)
    invariant has_latest(latest, turns)
    invariant own_turns_touch(turns)
    invariant every rank, speech in speeches {
      match latest.get(speech.speaker) {
        some(own) => passages_by(ordered[..index], rank).last() is some(last)
          and last.end == end_of(turns[own])
        none => passages_by(ordered[..index], rank).size == 0
      }
    }

    invariant every turn in turns {
      index > 0
        and not is_before(ordered[index - 1].at, ordered[index - 1].rank, turn.at, turn.rank)
    }

    speech = speeches[passage.rank]
    proof follows_own(ordered, index)
    prove rank_of(speeches, speech.speaker) == passage.rank
    spec before = turns
    if latest.get(speech.speaker) is some(own)
        and not (turns.get(own + 1) is some(next) and has_come_in(next, passage))
        and not has_note_between(timeline, turns[own].at, passage.first_at) {
      turns[own].extend(passage, speech.pieces)
      prove has_added(turns, before, speech.speaker, symbols_in(passage, speech.pieces)) by {
        last_turn_grows(before, turns, own, symbols_in(passage, speech.pieces))
      }
    } else {
      turn = Turn(passage, speech)
      prove if turns.last() is some(last) { comes_next(last, turn, speeches, notes) } by {
        cases turns.last()?.speaker == speech.speaker
      }

      latest[speech.speaker] = turns.size
      turns.push(turn)
      prove has_added(turns, before, speech.speaker, symbols_in(passage, speech.pieces))
    }

    proof text_keeps_up(turns, before, ordered, index, speeches)
  }

  turns
}

fn Turn.new(passage: Passage, speech: Speech) -> Turn {
  proved require is_passage(passage, speech.pieces)
  claim result.speaker == speech.speaker and result.rank == passage.rank
  claim result.at == passage.at and result.first_at == passage.first_at
  claim result.position == passage.position and end_of(result) == passage.end
  claim result.symbols == symbols_in(passage, speech.pieces) and is_excerpt(result, speech.pieces)

  Passage { rank, at, first_at, position, end } = passage
  Turn {
    speaker: speech.speaker,
    rank,
    at,
    first_at,
    position,
    follows_mark: is_mark_at(speech.pieces, position - 1),
    precedes_mark: is_mark_at(speech.pieces, end),
    symbols: speech.pieces[position..end].map(piece => piece.symbol),
  }
}

fn Turn.extend(edit self, passage: Passage, pieces: [Piece]) {
  proved require is_excerpt(self, pieces) and is_passage(passage, pieces)
  proved require passage.position == end_of(self)
  claim self == Turn { ..old self, symbols: @symbols, precedes_mark: @precedes_mark }
  claim @symbols == old @symbols + symbols_in(passage, pieces)
  claim end_of(self) == passage.end and is_excerpt(self, pieces)

  @symbols.append(pieces[passage.position..passage.end].map(piece => piece.symbol))
  @precedes_mark = is_mark_at(pieces, passage.end)
}

fn is_mark_at(pieces: [Piece], index: Int) -> Bool { pieces.get(index)?.symbol is some(:mark(_)) }

// Whether another speaker's turn had begun by this passage's `first_at`.
fn has_come_in(other: Turn, passage: Passage) -> Bool {
  other.at < passage.first_at or (other.at == passage.first_at and other.rank < passage.rank)
}

// A note loses a tie, both with the turn that began at `start` and with a passage at `first_at`.
fn has_note_between(timeline: Timeline, start: Millis, first_at: Millis) -> Bool {
  claim every notes: [Millis] {
    if is_permutation(timeline.times, notes) { result == has_note(notes, start, first_at) }
  }

  start < first_at and timeline.count(start, first_at - 1) > 0
}

fn passages(pieces: [Piece], rank: Size) -> List<Passage> {
  claim every passage in result { passage.rank == rank }
  claim is_in_own_order(result)
  claim text_in(result, pieces) == readable(pieces)
  claim is_gapless(result) and every passage in result { is_passage(passage, pieces) }

  var cut = List<Passage>(), may_cut = true, at: Millis = 0
  for index, piece in pieces {
    invariant every passage in cut {
      passage.rank == rank and passage.at <= at and passage.position < index
    }

    invariant is_in_own_order(cut)
    invariant text_in(cut, pieces) == readable(pieces[..index])
    invariant (cut.size == 0) == (readable(pieces[..index]).size == 0)
    invariant if cut.size == 0 {
      may_cut and (index == 0 or is_blank(pieces[index - 1].symbol))
    }

    invariant is_gapless(cut) and every passage in cut { is_passage(passage, pieces) }
    invariant at == passage_at(pieces, index - 1)
    invariant may_cut
      == (index == 0 or (is_open(pieces, index - 1) and not begins_passage(pieces, index - 1)))
    invariant if cut.last() is some(last) { last.end == index and last.at == at }

    if pieces.get(index - 1) is some(previous) and is_break(previous.symbol, piece) {
      may_cut = true
    }

    // Stray spaces and Enters wait for something to read, or they'd make a turn that looks empty.
    if may_cut and (is_mark_at(pieces, index - 1) or not is_blank(piece.symbol)) {
      // Even if a sender's clock went back, its words stay in order.
      first_at = max(at, piece.first_at)
      at = max(at, piece.at)
      cut.push(Passage { rank, at, first_at, position: index, end: index + 1 })
      may_cut = false
    } else if edit cut.last() is some(passage) {
      passage.end = index + 1
    }
  }

  cut
}

fn is_break(previous: Symbol, next: Piece) -> Bool {
  claim result == can_come_in(previous, next)

  if previous is :line_break or next.begins_line or next.pause.can_cut_word() { return true }
  next.pause.is_long() and (is_blank(next.symbol) or ends_word(previous))
}

fn ends_word(symbol: Symbol) -> Bool {
  :character(character) = symbol else return true
  is_blank(symbol) or [".", "?", "!", "。", "？", "！"].has(character)
}

// Where another speaker's turn can come in, in README.md's words.
spec fn can_come_in(previous: Symbol, next: Piece) -> Bool {
  is_between_words = is_blank(previous) or is_blank(next.symbol) or match previous {
    :character(character) => character is "." | "?" | "!" | "。" | "？" | "！"
    :line_break | :mark(_) => true
  }

  previous is :line_break
    or next.begins_line
    or (next.pause.ms >= 3000 and is_between_words)
    or next.pause.ms >= 10_000
    or next.pause.is_answered
}

// Another speaker could come in just before this piece, or before the blanks that lead up to it.
spec fn is_open(pieces: [Piece], i: Int) -> Bool {
  decreases i

  if not (0 < i < pieces.size) { return i == 0 }
  can_come_in(pieces[i - 1].symbol, pieces[i])
    or (is_open(pieces, i - 1) and not shows_something(pieces, i - 1))
}

spec fn is_after_mark(pieces: [Piece], i: Int) -> Bool {
  pieces.get(i - 1)?.symbol is some(:mark(_))
}

spec fn shows_something(pieces: [Piece], i: Int) -> Bool {
  pieces.get(i) is some(piece) and (not is_blank(piece.symbol) or is_after_mark(pieces, i))
}

pub spec fn begins_passage(pieces: [Piece], i: Int) -> Bool {
  is_open(pieces, i) and shows_something(pieces, i)
}

// When the passage that holds this piece began. It's never earlier than the passage before.
spec fn passage_at(pieces: [Piece], i: Int) -> Int {
  decreases i + 1

  piece = pieces.get(i) else return 0
  if begins_passage(pieces, i) {
    max(passage_at(pieces, i - 1), piece.at)
  } else {
    passage_at(pieces, i - 1)
  }
}

// When that passage first began, before any correction.
spec fn passage_first_at(pieces: [Piece], i: Int) -> Int {
  decreases i + 1
  claim result <= passage_at(pieces, i)

  piece = pieces.get(i) else return 0
  if begins_passage(pieces, i) {
    max(passage_at(pieces, i - 1), piece.first_at)
  } else {
    passage_first_at(pieces, i - 1)
  }
}

// A speaker's place in the header. Anyone else comes after them all, and has no pieces.
spec fn rank_of(speeches: [Speech], speaker: Name) -> Int {
  speeches.find_where(speech => speech.speaker == speaker) else speeches.size
}

pub spec fn pieces_of(speeches: [Speech], speaker: Name) -> [Piece] {
  if speeches.get(rank_of(speeches, speaker)) is some(speech) { speech.pieces } else { [] }
}

spec fn end_of(turn: Turn) -> Int { turn.position + turn.symbols.size }

// The turn is a stretch of these pieces, from the beginning of a passage.
spec fn is_excerpt(turn: Turn, pieces: [Piece]) -> Bool {
  turn.position < end_of(turn) <= pieces.size
    and (every i, symbol in turn.symbols { symbol == pieces[turn.position + i].symbol })
    and begins_passage(pieces, turn.position)
    and turn.at == passage_at(pieces, turn.position)
    and turn.first_at == passage_first_at(pieces, turn.position)
    and turn.follows_mark == is_after_mark(pieces, turn.position)
    and turn.precedes_mark == (pieces.get(end_of(turn))?.symbol is some(:mark(_)))
}

// Even the last passage of the earlier turn first began before the later turn, so no turn runs past
// a place where another should come in.
spec fn comes_next(earlier: Turn, later: Turn, speeches: [Speech], notes: [Millis]) -> Bool {
  last_first_at = passage_first_at(pieces_of(speeches, earlier.speaker), end_of(earlier) - 1)
  (earlier.speaker != later.speaker or has_note(notes, earlier.at, later.first_at))
    and is_before(earlier.at, earlier.rank, later.at, later.rank)
    and is_before(last_first_at, earlier.rank, later.at, later.rank)
}

// Nor does a turn run past a place where a note should come in.
spec fn makes_way_for_notes(turn: Turn, speeches: [Speech], notes: [Millis]) -> Bool {
  not has_note(
    notes,
    turn.at,
    passage_first_at(pieces_of(speeches, turn.speaker), end_of(turn) - 1),
  )
}

spec fn has_note(notes: [Millis], from: Int, before: Int) -> Bool {
  any at in notes { from <= at < before }
}

spec fn is_only_cut_by_others(turns: [Turn], notes: [Millis]) -> Bool {
  every j in 0..turns.size {
    every i in 0..j {
      turns[i].speaker != turns[j].speaker
        or is_before(turns[i + 1].at, turns[i + 1].rank, turns[j].first_at, turns[j].rank)
        or has_note(notes, turns[i].at, turns[j].first_at)
    }
  }
}

// The turn at `j` is the next that's by the same speaker as the one at `i`.
spec fn is_own_next(turns: [Turn], i: Int, j: Int) -> Bool {
  0 <= i < j < turns.size
    and turns[i].speaker == turns[j].speaker
    and every k in i + 1..j { turns[k].speaker != turns[i].speaker }
}

// Each turn repeats a mark just when the other has one of its own on that side.
spec fn share_marks(earlier: Turn, later: Turn) -> Bool {
  earlier.precedes_mark == (later.symbols.first() is some(:mark(_)))
    and later.follows_mark == (earlier.symbols.last() is some(:mark(_)))
}

// A tie goes to the lower rank.
spec fn is_before(at: Int, rank: Int, other_at: Int, other_rank: Int) -> Bool {
  at < other_at or (at == other_at and rank < other_rank)
}

spec fn turns_by(turns: [Turn], speaker: Name) -> [Turn] {
  turns.filter(turn => turn.speaker == speaker)
}

spec fn said_by(turns: [Turn], speaker: Name) -> [Symbol] {
  turns_by(turns, speaker).flat_map(turn => turn.symbols)
}

pub spec fn has_each_speaker_once(speeches: [Speech]) -> Bool {
  every j in 0..speeches.size {
    every i in 0..j { speeches[i].speaker != speeches[j].speaker }
  }
}

// A speaker's text, without any spaces and Enters at its very start.
spec fn readable(pieces: [Piece]) -> [Symbol] {
  last = pieces.last() else return []
  earlier = readable(pieces[..pieces.size - 1])
  if earlier.size == 0 and is_blank(last.symbol) { [] } else { earlier + [last.symbol] }
}
