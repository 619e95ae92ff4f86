// Puts the speakers' texts into turns, so that people who type at once aren't mixed letter by
// letter.
//
// Each text is cut into passages, wherever another speaker could fairly come in. The passages are
// ordered by when they began, and a speaker's neighboring ones join up again into a turn.
import unicode
import ./keys { Millis, Name }
import ./screen { Piece, Symbol }

// Slow typists hunt for keys, so it takes a longer pause to cut a word than to cut between two.
const pause_between_words_ms = 3000
const pause_inside_word_ms = 10_000

// All that one speaker left standing.
pub data Speech { speaker: Name, pieces: List<Piece> }

// `follows_mark` says that the speaker's previous turn ended with a mark and a pause. The lost text
// could then belong to either turn.
pub data Turn { speaker: Name, at: Millis, follows_mark: Bool, symbols: List<Symbol> }

pub fn arrange(speeches: [Speech]) -> List<Turn> {
  var all_passages = speeches.flat_map(speech => passages(speech))
  all_passages.sort_by(passage => passage.at)

  var turns = List<Turn>()
  for passage in take all_passages {
    if edit turns.last() is some(turn) and turn.speaker == passage.speaker {
      turn.symbols.extend(passage.symbols)
    } else {
      turns.push(passage)
    }
  }

  turns
}

fn passages(speech: Speech) -> List<Turn> {
  var result = List<Turn>(), may_cut = true, at: Millis = 0
  for index, piece in speech.pieces {
    previous = speech.pieces.get(index - 1)?.symbol
    follows_mark = previous is some(:mark(_))
    if previous is some(symbol) and is_break(symbol, piece) { may_cut = true }

    // Stray spaces and Enters wait for something to read, or they'd make a turn that looks empty.
    if may_cut and (follows_mark or not is_blank(piece.symbol)) {
      at = max(at, piece.at)  // Even if a sender's clock went back, its words stay in order.
      result.push(Turn { speaker: speech.speaker, at, follows_mark, symbols: [] })
      may_cut = false
    }

    if edit result.last() is some(passage) { passage.symbols.push(piece.symbol) }
  }

  result
}

fn is_break(previous: Symbol, next: Piece) -> Bool {
  if previous is :line_break { return true }
  is_in_word = not is_blank(next.symbol) and not ends_word(previous)
  next.pause >= if is_in_word { pause_inside_word_ms } else { pause_between_words_ms }
}

fn ends_word(symbol: Symbol) -> Bool {
  :character(character) = symbol else return true
  is_blank(symbol) or [".", "?", "!", "。", "？", "！"].has(character)
}

fn is_blank(symbol: Symbol) -> Bool {
  match symbol {
    :character(character) => unicode.trim(character).is_empty()
    :line_break => true
    :mark(_) => false
  }
}
