// Applies one speaker's keystrokes, to give the text that they left standing.
import ./keys { Character, Keystroke, Millis }

// Keystrokes of which no copy arrived: those from the number `first` up to, but not including,
// `end`. If `end` is none, it's all the rest of the speaker's typing.
pub data Gap { first: Int, end: Int? }

// A gap's own time is unknown, so it has that of the next keystroke, or else of the one before.
pub type Event = keystroke(Keystroke) | gap(Gap, at: Millis)

pub type Symbol = character(Character) | line_break | mark(Gap)

// How long a speaker was idle, and whether others answered in the meantime.
pub data Pause { ms: Int = 0, is_answered: Bool = false }

// `pause` is what came before the speaker typed at this place in the text.
pub data Piece { symbol: Symbol, at: Millis, pause: Pause }

// `is_answered` is asked about each pause, with the times of the keys at its start and its end.
pub fn replay(events: [Event], is_answered: fn(Millis, Millis) -> Bool) -> List<Piece> {
  claim result.map(piece => piece.symbol) == left_standing(events)

  var pieces = List<Piece>(), last_key_at: Millis? = none, pause = Pause {}
  for event in events {
    match event {
      :gap(gap, at) => pieces.push(Piece { symbol: :mark(gap), at, pause: Pause {} })
      :keystroke(Keystroke { at, key, .. }) => {
        if key.is_pressed() {
          if last_key_at is some(start) {
            pause.ms = max(pause.ms, at - start)
            if is_answered(start, at) { pause.is_answered = true }
          }

          last_key_at = at
        }

        match key {
          :character(character) => {
            pieces.push(Piece { symbol: :character(character), at, pause })
            pause = Pause {}
          }
          :enter => {
            pieces.push(Piece { symbol: :line_break, at, pause })
            pause = Pause {}
          }
          // A correction takes over the pause of what it replaces, and so stays in the same turn.
          :backspace => if erase_last(edit pieces) is some(erased) { pause = erased.pause }
          :hang_up => {}
        }
      }
    }
  }

  pieces
}

// Returns the piece that was erased. A backspace stops at a mark, since it was aimed at lost text.
fn erase_last(edit pieces: List<Piece>) -> Piece? {
  if (try pieces.last()).symbol is :mark(_) { none } else { pieces.pop() }
}

// The text that these events leave, with each one applied once and in order.
pub spec fn left_standing(events: [Event]) -> [Symbol] {
  last = events.last() else return []
  after_event(left_standing(events[..events.size - 1]), last)
}

spec fn after_event(text: [Symbol], event: Event) -> [Symbol] {
  match event {
    :gap(gap, _) => text + [:mark(gap)]
    :keystroke(keystroke) => match keystroke.key {
      :character(character) => text + [:character(character)]
      :enter => text + [:line_break]
      :backspace if text.last() is some(:character(_) | :line_break) => text[..text.size - 1]
      :backspace | :hang_up => text
    }
  }
}

// Whatever follows a gap, its mark stays, and so does all the text before it.
pub proof fn marks_are_permanent(before: [Event], gap: Gap, at: Millis, after: [Event]) {
  claim left_standing(before + [:gap(gap, at)] + after)
    == left_standing(before) + [:mark(gap)] + left_standing(after)

  if after.size > 0 {
    marks_are_permanent(before, gap, at, after[..after.size - 1])
  }
}

// The text has a mark for each gap, and no other marks.
pub proof fn marks_are_the_gaps(events: [Event], gap: Gap) {
  claim left_standing(events).has(:mark(gap))
    == events.any(event => event is :gap(it, _) and it == gap)

  if events.size > 0 { marks_are_the_gaps(events[..events.size - 1], gap) }
}
