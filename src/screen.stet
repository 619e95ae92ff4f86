// Applies one speaker's keystrokes, to give the text that they left standing.
import ./keys { Character, Key, Keystroke, Millis }

// Keystrokes of which no copy arrived: those from the number `first` up to, but not including,
// `end`. If `end` is none, it's all the rest of the speaker's typing.
pub data Gap { first: Int, end: Int? }

// A gap's own time is unknown, so it has that of the next keystroke, or else of the one before.
pub type Event = keystroke(Keystroke) | gap(Gap, at: Millis)

pub type Symbol = character(Character) | line_break | mark(Gap)

// How long a speaker was idle, and whether others answered in the meantime.
pub data Pause { ms: Int = 0, is_answered: Bool = false }

// `pause` is what came before the speaker typed at this place in the text.
pub data Piece { symbol: Symbol, at: Millis, pause: Pause }

// `is_answered` is asked about each pause, with the times of the keys at its start and its end.
pub fn replay(events: [Event], is_answered: fn(Millis, Millis) -> Bool) -> List<Piece> {
  claim result.map(piece => piece.symbol) == left_standing(events)
  claim result == replayed(events, is_answered).pieces

  var pieces = List<Piece>(), last_key_at: Millis? = none, pause = Pause {}
  for index, event in events {
    invariant pieces.map(piece => piece.symbol) == left_standing(events[..index])
    invariant pieces == replayed(events[..index], is_answered).pieces
    invariant pause == replayed(events[..index], is_answered).pause
    invariant last_key_at == last_key_time(events[..index])

    match event {
      :gap(gap, at) => pieces.push(Piece { symbol: :mark(gap), at, pause: Pause {} })
      :keystroke(Keystroke { at, key, .. }) => {
        if key.is_pressed() {
          if last_key_at is some(start) {
            pause.ms = max(pause.ms, at - start)
            if is_answered(start, at) { pause.is_answered = true }
          }

          last_key_at = at
        }

        match key {
          :character(character) => {
            pieces.push(Piece { symbol: :character(character), at, pause })
            pause = Pause {}
          }
          :enter => {
            pieces.push(Piece { symbol: :line_break, at, pause })
            pause = Pause {}
          }
          // A correction takes over the pause of what it replaces, and so stays in the same turn.
          :backspace => if erase_last(edit pieces) is some(erased) { pause = erased.pause }
          :hang_up => {}
        }
      }
    }
  }

  pieces
}

// Returns the piece that was erased. A backspace stops at a mark, since it was aimed at lost text.
fn erase_last(edit pieces: List<Piece>) -> Piece? {
  if (try pieces.last()).symbol is :mark(_) { none } else { pieces.pop() }
}

// The text that these events leave, with each one applied once and in order.
pub spec fn left_standing(events: [Event]) -> [Symbol] {
  last = events.last() else return []
  after_event(left_standing(events[..events.size - 1]), last)
}

spec fn after_event(text: [Symbol], event: Event) -> [Symbol] {
  match event {
    :gap(gap, _) => text + [:mark(gap)]
    :keystroke(keystroke) => match keystroke.key {
      :character(character) => text + [:character(character)]
      :enter => text + [:line_break]
      :backspace if text.last() is some(:character(_) | :line_break) => text[..text.size - 1]
      :backspace | :hang_up => text
    }
  }
}

// The text so far, and the pause that the next piece will have, unless a longer one comes first.
pub spec data Progress { pieces: List<Piece>, pause: Pause }

// The same text with its times. Each piece has that of its key, and the pause before it.
pub spec fn replayed(events: [Event], is_answered: fn(Millis, Millis) -> Bool) -> Progress {
  event = events.last() else return Progress { pieces: [], pause: Pause {} }
  earlier = events[..events.size - 1]
  was = replayed(earlier, is_answered)
  match event {
    :gap(gap, at) => Progress {
      ..was,
      pieces: was.pieces + [Piece { symbol: :mark(gap), at, pause: Pause {} }],
    }
    :keystroke(Keystroke { at, key, .. }) => match last_key_time(earlier) {
      some(start) if key is not :hang_up => after_key(was.pieces, key, at, Pause {
        ms: max(was.pause.ms, at - start),
        is_answered: was.pause.is_answered or is_answered(start, at),
      })
      else => after_key(was.pieces, key, at, was.pause)
    }
  }
}

spec fn after_key(pieces: [Piece], key: Key, at: Millis, pause: Pause) -> Progress {
  match key {
    :character(character) => Progress {
      pieces: pieces + [Piece { symbol: :character(character), at, pause }],
      pause: Pause {},
    }
    :enter => Progress {
      pieces: pieces + [Piece { symbol: :line_break, at, pause }],
      pause: Pause {},
    }
    :backspace if pieces.last() is some(erased) and erased.symbol is not :mark(_) => Progress {
      pieces: pieces[..pieces.size - 1],
      pause: erased.pause,
    }
    :backspace | :hang_up => Progress { pieces, pause }
  }
}

// A pause starts at the last key that arrived, whatever gaps or hang-ups have come since.
spec fn last_key_time(events: [Event]) -> Millis? {
  last = events.last() else return none
  if last is :keystroke(it) and it.key is not :hang_up { return it.at }
  last_key_time(events[..events.size - 1])
}

// Whatever follows a gap, its mark stays, and so does all the text before it.
pub proof fn marks_are_permanent(before: [Event], gap: Gap, at: Millis, after: [Event]) {
  claim left_standing(before + [:gap(gap, at)] + after)
    == left_standing(before) + [:mark(gap)] + left_standing(after)

  if after.size > 0 {
    marks_are_permanent(before, gap, at, after[..after.size - 1])
  }
}

// The text has a mark for each gap, and no other marks.
pub proof fn marks_are_the_gaps(events: [Event], gap: Gap) {
  claim left_standing(events).has(:mark(gap))
    == events.any(event => event is :gap(it, _) and it == gap)

  if events.size > 0 { marks_are_the_gaps(events[..events.size - 1], gap) }
}

// Two ways to tell whether a pause was answered give the same pieces, if they always agree.
pub proof fn same_answers(
  events: [Event],
  one: fn(Millis, Millis) -> Bool,
  other: fn(Millis, Millis) -> Bool,
) {
  require every start: Millis {
    every end: Millis { one(start, end) == other(start, end) }
  }

  claim replayed(events, one) == replayed(events, other)

  if events.size > 0 { same_answers(events[..events.size - 1], one, other) }
}
