// Puts the speakers' texts into turns, so that people who type at once aren't mixed letter by
// letter.
//
// Each text is cut into passages, wherever another speaker could fairly come in. The passages are
// ordered by when they began, and a speaker's neighboring ones join up again into a turn.
import unicode
import ./keys { Millis, Name }
import ./screen { Piece, Symbol }

// Slow typists hunt for keys, so if nobody answers, it takes a longer pause to cut a word than to
// cut between two.
const pause_between_words_ms = 3000
const pause_inside_word_ms = 10_000

// All that one speaker left standing.
pub data Speech { speaker: Name, pieces: List<Piece> }

pub data Turn {
  speaker: Name,
  at: Millis,
  position: Size,  // Where it begins in the speaker's text, which the proofs order it by.

  // The speaker's previous turn ended with a mark and a pause, so the lost text may belong to
  // either.
  follows_mark: Bool,
  symbols: List<Symbol>,
}

pub fn arrange(speeches: [Speech]) -> List<Turn> {
  proved require has_each_speaker_once(speeches)

  // The turns under a speaker's name hold exactly that speaker's text, in its order.
  claim every speech in speeches { said_by(result, speech.speaker) == readable(speech.pieces) }

  join(in_time_order(all_passages(speeches)))
}

fn all_passages(speeches: [Speech]) -> List<Turn> {
  proved require has_each_speaker_once(speeches)
  claim is_in_own_order(result)
  claim every speech in speeches { said_by(result, speech.speaker) == readable(speech.pieces) }

  var all = List<Turn>()
  for speech in speeches {
    invariant is_in_own_order(all)

    own = passages(speech)
    prove every passage in all { passage.speaker != speech.speaker }

    all.append(own)
  }

  all
}

fn in_time_order(take all: List<Turn>) -> List<Turn> {
  proved require is_in_own_order(all)
  claim every speaker: Name { turns_by(result, speaker) == turns_by(old all, speaker) }

  // The sort has to be stable, since a speaker can begin two passages at the same time.
  all.sort_by(passage => passage.at)
  prove every speaker: Name { turns_by(all, speaker) == turns_by(old all, speaker) } by {
    own_order_is_unique(all, old all, speaker)
  }

  all
}

fn join(ordered: [Turn]) -> List<Turn> {
  claim every speaker: Name { said_by(result, speaker) == said_by(ordered, speaker) }

  var turns = List<Turn>()
  for index, passage in ordered {
    invariant every speaker: Name {
      said_by(turns, speaker) == said_by(ordered[..index], speaker)
    }

    if edit turns.last() is some(turn) and turn.speaker == passage.speaker {
      turn.symbols.extend(passage.symbols)
    } else {
      turns.push(passage)
    }
  }

  turns
}

fn passages(speech: Speech) -> List<Turn> {
  claim every passage in result { passage.speaker == speech.speaker }
  claim is_in_own_order(result)
  claim result.flat_map(passage => passage.symbols) == readable(speech.pieces)

  var cut = List<Turn>(), may_cut = true, at: Millis = 0
  for index, piece in speech.pieces {
    invariant every passage in cut {
      passage.speaker == speech.speaker and passage.at <= at and passage.position < index
    }

    invariant is_in_own_order(cut)
    invariant cut.flat_map(passage => passage.symbols) == readable(speech.pieces[..index])
    invariant (cut.size == 0) == (readable(speech.pieces[..index]).size == 0)
    invariant if cut.size == 0 {
      may_cut and (index == 0 or is_blank(speech.pieces[index - 1].symbol))
    }

    previous = speech.pieces.get(index - 1)?.symbol
    follows_mark = previous is some(:mark(_))
    if previous is some(symbol) and is_break(symbol, piece) { may_cut = true }

    // Stray spaces and Enters wait for something to read, or they'd make a turn that looks empty.
    if may_cut and (follows_mark or not is_blank(piece.symbol)) {
      at = max(at, piece.at)  // Even if a sender's clock went back, its words stay in order.
      cut.push(Turn { speaker: speech.speaker, at, position: index, follows_mark, symbols: [] })
      may_cut = false
    }

    if edit cut.last() is some(passage) { passage.symbols.push(piece.symbol) }
  }

  cut
}

fn is_break(previous: Symbol, next: Piece) -> Bool {
  claim result == can_come_in(previous, next)

  if previous is :line_break or next.pause.is_answered { return true }
  is_in_word = not is_blank(next.symbol) and not ends_word(previous)
  next.pause.ms >= if is_in_word { pause_inside_word_ms } else { pause_between_words_ms }
}

fn ends_word(symbol: Symbol) -> Bool {
  :character(character) = symbol else return true
  is_blank(symbol) or [".", "?", "!", "。", "？", "！"].has(character)
}

fn is_blank(symbol: Symbol) -> Bool {
  match symbol {
    :character(character) => unicode.trim(character).is_empty()
    :line_break => true
    :mark(_) => false
  }
}

// Where another speaker's turn can come in, in README.md's words.
spec fn can_come_in(previous: Symbol, next: Piece) -> Bool {
  is_between_words = is_blank(previous) or is_blank(next.symbol) or match previous {
    :character(character) => character is "." | "?" | "!" | "。" | "？" | "！"
    :line_break | :mark(_) => true
  }

  previous is :line_break
    or (next.pause.ms >= 3000 and is_between_words)
    or next.pause.ms >= 10_000
    or next.pause.is_answered
}

spec fn turns_by(turns: [Turn], speaker: Name) -> [Turn] {
  turns.filter(turn => turn.speaker == speaker)
}

spec fn said_by(turns: [Turn], speaker: Name) -> [Symbol] {
  turns_by(turns, speaker).flat_map(turn => turn.symbols)
}

pub spec fn has_each_speaker_once(speeches: [Speech]) -> Bool {
  every j in 0..speeches.size {
    every i in 0..j { speeches[i].speaker != speeches[j].speaker }
  }
}

spec fn precedes(a: Turn, b: Turn) -> Bool { a.at <= b.at and a.position < b.position }

spec fn is_in_own_order(turns: [Turn]) -> Bool {
  every j in 0..turns.size {
    every i in 0..j {
      turns[i].speaker != turns[j].speaker or precedes(turns[i], turns[j])
    }
  }
}

proof fn own_order_is_unique(one: [Turn], other: [Turn], speaker: Name) {
  require is_in_own_order(one), is_in_own_order(other), is_permutation(one, other)
  claim turns_by(one, speaker) == turns_by(other, speaker)

  own_turns_ascend(one, speaker)
  own_turns_ascend(other, speaker)
  permutation_filter(one, other, turn => turn.speaker == speaker)
  same_members_sorted(
    turns_by(one, speaker),
    turns_by(other, speaker),
    (a, b) => a.position < b.position,
  )
}

proof fn own_turns_ascend(turns: [Turn], speaker: Name) {
  require is_in_own_order(turns)
  claim turns_by(turns, speaker).strictly_sorted((a, b) => a.position < b.position)

  if turns.size > 0 { own_turns_ascend(turns[..turns.size - 1], speaker) }
}

// A speaker's text, without any spaces and Enters at its very start.
spec fn readable(pieces: [Piece]) -> [Symbol] {
  last = pieces.last() else return []
  earlier = readable(pieces[..pieces.size - 1])
  if earlier.size == 0 and is_blank(last.symbol) { [] } else { earlier + [last.symbol] }
}
