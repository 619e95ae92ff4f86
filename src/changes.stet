// Finds what a speaker changed after a reply, and quotes it.
//
// Their typing is cut into stretches, wherever a reply's pause begins. So the text that stands
// before a stretch has had a reply, and all that the stretch erases of it makes one note.
import ./keys { Millis, Name }
import ./lines
import ./screen { Event, Symbol, left_standing }

pub data Note { speaker: Name, at: Millis, was: List<Text>, now: List<Text> }

// What a stretch erased of the text that stood before it, which is all but the first `kept`
// symbols. `at` is when it began to.
data Erasure { kept: Size, erased: List<Symbol>, at: Millis? }

// `has_reply` is asked about each pause, with the times of the keys at its start and its end.
pub fn find(speaker: Name, events: [Event], has_reply: fn(Millis, Millis) -> Bool) -> List<Note> {
  claim every note in result { note.speaker == speaker }
  claim only_quotes(result, events, stretches(events, has_reply))
  claim hides_nothing(result, speaker, events, stretches(events, has_reply))
  claim every i in 1..result.size { result[i - 1].at <= result[i].at }

  var notes = List<Note>(), text = List<Symbol>(), first = 0

  // Where the text ended at earlier replies, if nothing before that has been erased since.
  var places = List<Size>()
  ends = stretch_ends(events, has_reply)
  for index, end in ends {
    invariant first == if index == 0 { 0 } else { ends[index - 1] }
    invariant text == left_standing(events[..first])
    invariant every note in notes { note.speaker == speaker }
    invariant only_quotes(notes, events, ends)
    invariant hides_nothing(notes, speaker, events, ends[..index])
    invariant every i in 1..notes.size { notes[i - 1].at <= notes[i].at }

    spec before = text
    spec earlier_notes = notes
    erasure = apply(edit text, events[first..end])
    proof screen.carries_on(events[..first], events[first..end])
    prove events[..end] == events[..first] + events[first..end]
    while places.last() is some(place) and place > erasure.kept { _ = places.pop() }

    // Text that's retyped just as it was makes no note, so its line needn't be read, however long.
    is_change = erasure.erased.any(symbol => symbol is not :line_break)
      and erasure.erased != text[erasure.kept..]
    if is_change and erasure.at is some(at) {
      start = quote_start(text[..erasure.kept], places.last() else 0)
      prove before[..start] == text[..start]
        and before[start..] == text[start..erasure.kept] + erasure.erased
      was = quote(text[start..erasure.kept] + erasure.erased)
      now = quote(text[start..]).first_items(was.size)
      if was != now {
        notes.push(Note { speaker, at: max(at, notes.last()?.at else 0), was, now })
        prove is_quote(notes[notes.size - 1], before, text)
      } else {
        prove is_still_there(before, text)
      }
    } else {
      prove before[..erasure.kept] == text[..erasure.kept]
        and before[erasure.kept..] == erasure.erased
      prove is_still_there(before, text)
    }

    prove every note in earlier_notes { notes.has(note) }
    places.push(text.size)
    first = end
  }

  notes
}

// A stretch ends with the key that begins a reply's pause, so keys lost in the pause are in the
// next.
fn stretch_ends(events: [Event], has_reply: fn(Millis, Millis) -> Bool) -> List<Size> {
  claim result == stretches(events, has_reply)

  var ends = List<Size>(), last_key: (Size, Millis)? = none
  for index, event in events {
    invariant last_key == last_pressed(events[..index])

    if event is :keystroke(keystroke) and keystroke.key.is_pressed() {
      if last_key is some((end, start)) and has_reply(start, keystroke.at) { ends.push(end) }
      last_key = (index + 1, keystroke.at)
    }
  }

  ends.push(events.size)
  ends
}

fn apply(edit text: List<Symbol>, stretch: [Event]) -> Erasure {
  claim text == screen.applied(old text, stretch)
  claim result.kept <= text.size and old text == text[..result.kept] + result.erased
  claim (result.at is none) == result.erased.is_empty()

  var kept = text.size, erased = List<Symbol>(), at: Millis? = none
  for index, event in stretch {
    // The text is just what the screen would show after the events so far.
    invariant text == screen.applied(old text, stretch[..index])

    // What was erased is collected from the end, so reversing it gives back the old text.
    invariant kept <= text.size and old text == text[..kept] + erased.reversed()

    match event {
      :gap(gap, _) => text.push(:mark(gap))
      :keystroke(keystroke) => match keystroke.key {
        :character(character) => text.push(:character(character))
        :enter => text.push(:line_break)
        :backspace => if text.last() is some(last) and screen.is_erasable(last) {
          symbol = text.remove(text.size - 1)
          if text.size < kept {
            kept = text.size
            erased.push(symbol)
            at = at else keystroke.at
          }
        }
        :hang_up => {}
      }
    }
  }

  erased.reverse()
  Erasure { kept, erased, at }
}

// The beginning of the last line that was kept, or `place` if that's further along.
fn quote_start(kept: [Symbol], place: Size) -> Size {
  line_break = kept[place..].find_last_where(symbol => symbol is :line_break) else return place
  place + line_break + 1
}

fn quote(symbols: [Symbol]) -> List<Text> {
  claim result == quoted(symbols)

  lines.to_read(lines.spell(symbols))
}

// Where each stretch ends.
pub spec fn stretches(events: [Event], has_reply: fn(Millis, Millis) -> Bool) -> [Int] {
  replies(events, has_reply) + [events.size]
}

// For each reply, how many events there had been when its pause began.
spec fn replies(events: [Event], has_reply: fn(Millis, Millis) -> Bool) -> [Int] {
  claim every end in result { 0 <= end <= events.size }

  last = events.last() else return []
  earlier = events[..events.size - 1]
  if last is :keystroke(it)
      and it.key is not :hang_up
      and last_pressed(earlier) is some((end, start))
      and has_reply(start, it.at) {
    replies(earlier, has_reply) + [end]
  } else {
    replies(earlier, has_reply)
  }
}

// How many events there had been at the last key, and its time.
spec fn last_pressed(events: [Event]) -> (Int, Millis)? {
  claim if result is some((end, _)) { 0 <= end <= events.size }

  last = events.last() else return none
  if last is :keystroke(it) and it.key is not :hang_up { return (events.size, it.at) }
  last_pressed(events[..events.size - 1])
}

spec fn text_at(events: [Event], end: Int) -> [Symbol] {
  if 0 <= end <= events.size { left_standing(events[..end]) } else { [] }
}

// Rule 11 in NOTES.md: each note quotes the text at one reply, and at the next or the end.
pub spec fn only_quotes(notes: [Note], events: [Event], ends: [Int]) -> Bool {
  every note in notes {
    any i in 1..ends.size {
      is_quote(note, text_at(events, ends[i - 1]), text_at(events, ends[i]))
    }
  }
}

// Rule 10: the text at each reply is still there at the next or the end, or else a note has the
// rest.
pub spec fn hides_nothing(notes: [Note], speaker: Name, events: [Event], ends: [Int]) -> Bool {
  every i in 1..ends.size {
    before = text_at(events, ends[i - 1])
    after = text_at(events, ends[i])
    is_still_there(before, after)
      or any note in notes { note.speaker == speaker and is_quote(note, before, after) }
  }
}

// The two texts are the same up to some place. From there, Was has all of the first, and Now has as
// many lines of the second.
spec fn is_quote(note: Note, before: [Symbol], after: [Symbol]) -> Bool {
  any start in 0..min(before.size, after.size) + 1 {
    before[..start] == after[..start]
      and note.was == quoted(before[start..])
      and note.now == quoted(after[start..]).first_items(note.was.size)
  }
}

// The two texts are the same up to some place. From there, the first has only Enters, or the second
// begins with lines that read the same.
spec fn is_still_there(before: [Symbol], after: [Symbol]) -> Bool {
  before == after or any start in 0..min(before.size, after.size) + 1 {
    was = quoted(before[start..])
    before[..start] == after[..start]
      and (before[start..].all(symbol => symbol is :line_break)
        or was == quoted(after[start..]).first_items(was.size))
  }
}

spec fn quoted(symbols: [Symbol]) -> [Text] {
  lines.readable_lines(symbols.flat_map(symbol => lines.spelling(symbol)))
}

// Two ways to tell whether a pause had a reply give the same stretches, if they always agree.
pub proof fn same_replies(
  events: [Event],
  one: fn(Millis, Millis) -> Bool,
  other: fn(Millis, Millis) -> Bool,
) {
  require every start: Millis {
    every end: Millis { one(start, end) == other(start, end) }
  }

  claim stretches(events, one) == stretches(events, other)

  if events.size > 0 { same_replies(events[..events.size - 1], one, other) }
}
