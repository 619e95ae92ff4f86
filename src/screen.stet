// Applies one speaker's keystrokes, to give the text that they left standing.
import unicode
import ./keys { Character, Key, Keystroke, Millis }
import ./pauses { Pause }

// Keystrokes of which no copy arrived: those from the number `first` up to, but not including,
// `end`. If `end` is none, it's all the rest of the speaker's typing.
pub data Gap { first: Int, end: Int? }

// A gap's own time is unknown, so it has that of the next keystroke, or else of the one before.
pub type Event = keystroke(Keystroke) | gap(Gap, at: Millis)

pub type Symbol = character(Character) | line_break | mark(Gap)

// `pause` is what came before the speaker typed at this place in the text. If the piece begins a
// correction, `first_at` is when the text that it replaces was first typed. Otherwise it's `at`.
pub data Piece {
  symbol: Symbol,
  at: Millis,
  first_at: Millis,
  pause: Pause,

  // It's the first thing to read after a place where Enter was pressed, even an Enter that was then
  // erased. Such a piece is never a correction.
  begins_line: Bool = false,
} where first_at <= at and (first_at == at or not begins_line)

// `is_answered` is asked about each pause, with the times of the keys at its start and its end.
pub fn replay(events: [Event], is_answered: fn(Millis, Millis) -> Bool) -> List<Piece> {
  claim result.map(piece => piece.symbol) == left_standing(events)
  claim result == replayed(events, is_answered).pieces

  var state = Screen {}
  for index, event in events {
    invariant state.pieces.map(piece => piece.symbol) == left_standing(events[..index])
    invariant state.progress() == replayed(events[..index], is_answered)
    invariant state.timer.last_key_at == last_key_time(events[..index])

    match event {
      :gap(gap, at) => state.add_mark(gap, at)
      :keystroke(keystroke) => state.press(keystroke, is_answered)
    }
  }

  state.pieces
}

// The text so far, and what decides the next piece's `pause`, `first_at` and `begins_line`.
type Screen {
  pieces: List<Piece> = [],
  timer: PauseTimer = PauseTimer {},
  correction: Correction = Correction {},
  enter_place: EnterPlace = EnterPlace {},
}

fn Screen.press(edit self, keystroke: Keystroke, is_answered: fn(Millis, Millis) -> Bool) {
  waited = @timer.measure(keystroke, is_answered)
  @correction.wait(waited)
  match keystroke.key {
    :character(character) => @add(:character(character), keystroke.at)
    :enter => @add(:line_break, keystroke.at)
    :backspace => @erase()
    :hang_up => {}
  }
}

fn Screen.add(edit self, take symbol: Symbol, at: Millis) {
  begins_line = @enter_place.add(symbol)
  first_at = @correction.add(symbol, at, begins_line)
  @pieces.push(Piece { symbol, at, first_at, pause: @timer.take_pause(), begins_line })
}

// Nobody pressed a mark, so it leaves any pause or correction to the next key.
fn Screen.add_mark(edit self, gap: Gap, at: Millis) {
  begins_line = @enter_place.add(:mark(gap))
  @pieces.push(Piece { symbol: :mark(gap), at, first_at: at, pause: Pause {}, begins_line })
}

fn Screen.erase(edit self) {
  if @pieces.last() is some(last) and is_erasable(last.symbol) {
    erased = @pieces.remove(@pieces.size - 1)
    @timer.erase(erased)
    @correction.erase(erased)
    @enter_place.erase(erased)
  }
}

// Measures pauses. `longest` is the longest at the end of the text, and is answered if any was.
type PauseTimer { last_key_at: Millis? = none, longest: Pause = Pause {} }

// Returns the pause that this keystroke ends. A hang-up ends none, and nor does the first key.
fn PauseTimer.measure(
  edit self,
  keystroke: Keystroke,
  is_answered: fn(Millis, Millis) -> Bool,
) -> Pause {
  var waited = Pause {}
  if keystroke.key.is_pressed() {
    if @last_key_at is some(start) {
      waited = Pause { ms: keystroke.at - start, is_answered: is_answered(start, keystroke.at) }
    }

    @last_key_at = keystroke.at
  }

  @longest.ms = max(@longest.ms, waited.ms)
  if waited.is_answered { @longest.is_answered = true }
  waited
}

fn PauseTimer.take_pause(edit self) -> Pause { replace(edit @longest, Pause {}) }

// What's typed next takes over the pause of what it replaces, and so can stay in the same turn.
fn PauseTimer.erase(edit self, erased: Piece) { @longest = erased.pause }

// Decides what's a correction. While there's one to make, `first_at` is that of the erased text.
type Correction { first_at: Millis? = none }

fn Correction.wait(edit self, pause: Pause) {
  if pause.is_long() { @first_at = none }
}

// Returns the `first_at` of a symbol that's typed at `at`. Enter, or the start of a line, corrects
// nothing. Spaces can lead up to a correction, which is made by the first thing to read.
fn Correction.add(edit self, symbol: Symbol, at: Millis, begins_line: Bool) -> Millis {
  if symbol is :line_break or begins_line { @first_at = none }
  first_at = @first_at else return at
  if not is_blank(symbol) { @first_at = none }
  min(first_at, at)
}

// Erasing a blank leaves nothing to correct.
fn Correction.erase(edit self, erased: Piece) {
  if not is_blank(erased.symbol) { @first_at = erased.first_at }
}

// Keeps Enter's place. It's open if Enter was pressed after the last thing to read that's still
// standing, even if that Enter was then erased.
type EnterPlace { is_open: Bool = false }

// Returns whether the symbol begins a line.
fn EnterPlace.add(edit self, symbol: Symbol) -> Bool {
  if symbol is :line_break { @is_open = true }
  begins_line = @is_open and not is_blank(symbol)
  if begins_line { @is_open = false }
  begins_line
}

// Erasing the start of a line opens its place again, and erasing anything earlier to read ends it.
fn EnterPlace.erase(edit self, erased: Piece) {
  if not is_blank(erased.symbol) { @is_open = erased.begins_line }
}

// A backspace stops at a mark, since it was aimed at lost text.
pub fn is_erasable(symbol: Symbol) -> Bool { symbol is not :mark(_) }

pub fn is_blank(symbol: Symbol) -> Bool {
  // The claims about turns let blanks be dropped, so a mark must never be one.
  claim if symbol is :mark(_) { not result }

  match symbol {
    :character(character) => unicode.trim(character).is_empty()
    :line_break => true
    :mark(_) => false
  }
}

// The text that these events leave, with each one applied once and in order.
pub spec fn left_standing(events: [Event]) -> [Symbol] {
  last = events.last() else return []
  after_event(left_standing(events[..events.size - 1]), last)
}

// The same, starting from some text.
pub spec fn applied(text: [Symbol], events: [Event]) -> [Symbol] {
  last = events.last() else return text
  after_event(applied(text, events[..events.size - 1]), last)
}

spec fn after_event(text: [Symbol], event: Event) -> [Symbol] {
  match event {
    :gap(gap, _) => text + [:mark(gap)]
    :keystroke(keystroke) => match keystroke.key {
      :character(character) => text + [:character(character)]
      :enter => text + [:line_break]
      :backspace if text.last() is some(:character(_) | :line_break) => text[..text.size - 1]
      :backspace | :hang_up => text
    }
  }
}

// The text so far, and what the next piece will take over, unless a longer pause comes first.
// `erased_first_at` is when the text that it would correct was first typed.
pub spec data Progress {
  pieces: List<Piece>,
  pause: Pause,
  erased_first_at: Millis?,
  is_new_line: Bool,
}

spec fn Screen.progress(self) -> Progress {
  Progress {
    pieces: @pieces,
    pause: @timer.longest,
    erased_first_at: @correction.first_at,
    is_new_line: @enter_place.is_open,
  }
}

// The text that's left standing, with each piece's time and the pause before it.
pub spec fn replayed(events: [Event], is_answered: fn(Millis, Millis) -> Bool) -> Progress {
  event = events.last()
    else return Progress { pieces: [], pause: Pause {}, erased_first_at: none, is_new_line: false }
  earlier = events[..events.size - 1]
  was = replayed(earlier, is_answered)
  match event {
    :gap(gap, at) => {
      begins_line = was.is_new_line
      mark = Piece { symbol: :mark(gap), at, first_at: at, pause: Pause {}, begins_line }
      Progress { ..was, pieces: was.pieces + [mark], is_new_line: false }
    }
    :keystroke(Keystroke { at, key, .. }) => match last_key_time(earlier) {
      some(start) if key is not :hang_up =>
        after_key(was, key, at, Pause { ms: at - start, is_answered: is_answered(start, at) })
      else => after_key(was, key, at, Pause {})
    }
  }
}

spec fn after_key(was: Progress, key: Key, at: Millis, waited: Pause) -> Progress {
  pieces = was.pieces
  pause = Pause {
    ms: max(was.pause.ms, waited.ms),
    is_answered: was.pause.is_answered or waited.is_answered,
  }

  erased_first_at = if waited.is_answered or waited.ms >= 3000 { none } else { was.erased_first_at }
  match key {
    :character(character) => {
      symbol = Symbol.character(character)
      begins_line = was.is_new_line and not is_blank(symbol)
      first_at = if begins_line { at } else { min(erased_first_at else at, at) }
      Progress {
        pieces: pieces + [Piece { symbol, at, first_at, pause, begins_line }],
        pause: Pause {},
        erased_first_at: if is_blank(symbol) { erased_first_at } else { none },
        is_new_line: was.is_new_line and is_blank(symbol),
      }
    }
    :enter => Progress {
      pieces: pieces + [Piece { symbol: :line_break, at, first_at: at, pause }],
      pause: Pause {},
      erased_first_at: none,
      is_new_line: true,
    }
    :backspace if pieces.last() is some(erased) and erased.symbol is not :mark(_) => Progress {
      pieces: pieces[..pieces.size - 1],
      pause: erased.pause,
      erased_first_at: if is_blank(erased.symbol) { erased_first_at } else { erased.first_at },
      is_new_line: if is_blank(erased.symbol) { was.is_new_line } else { erased.begins_line },
    }
    :backspace | :hang_up => Progress { ..was, pause, erased_first_at }
  }
}

// A pause starts at the last key that arrived, whatever gaps or hang-ups have come since.
pub spec fn last_key_time(events: [Event]) -> Millis? {
  last = events.last() else return none
  if last is :keystroke(it) and it.key is not :hang_up { return it.at }
  last_key_time(events[..events.size - 1])
}

// Whatever follows a gap, its mark stays, and so does all the text before it.
pub proof fn marks_are_permanent(before: [Event], gap: Gap, at: Millis, after: [Event]) {
  claim left_standing(before + [:gap(gap, at)] + after)
    == left_standing(before) + [:mark(gap)] + left_standing(after)

  if after.size > 0 {
    marks_are_permanent(before, gap, at, after[..after.size - 1])
  }
}

pub proof fn carries_on(before: [Event], after: [Event]) {
  claim left_standing(before + after) == applied(left_standing(before), after)

  if after.size > 0 { carries_on(before, after[..after.size - 1]) }
}

// The text has a mark for each gap, and no other marks.
pub proof fn marks_are_the_gaps(events: [Event], gap: Gap) {
  claim left_standing(events).has(:mark(gap))
    == events.any(event => event is :gap(it, _) and it == gap)

  if events.size > 0 { marks_are_the_gaps(events[..events.size - 1], gap) }
}

// Two ways to tell whether a pause was answered give the same pieces, if they always agree.
pub proof fn same_answers(
  events: [Event],
  one: fn(Millis, Millis) -> Bool,
  other: fn(Millis, Millis) -> Bool,
) {
  require every start: Millis {
    every end: Millis { one(start, end) == other(start, end) }
  }

  claim replayed(events, one) == replayed(events, other)

  if events.size > 0 { same_answers(events[..events.size - 1], one, other) }
}

// The pieces are the text that's left standing, whichever pauses were answered.
pub proof fn same_text(events: [Event], is_answered: fn(Millis, Millis) -> Bool) {
  claim replayed(events, is_answered).pieces.map(piece => piece.symbol) == left_standing(events)

  if events.size > 0 { same_text(events[..events.size - 1], is_answered) }
}
