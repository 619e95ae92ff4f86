// Finds what a speaker changed after a reply, and quotes it.
//
// Their typing is cut into stretches, wherever a reply's pause begins. So the text that stands
// before a stretch has had a reply, and all that the stretch erases of it makes one note.
import ./keys { Millis, Name }
import ./lines
import ./screen { Event, Symbol }

pub data Note { speaker: Name, at: Millis, was: List<Text>, now: List<Text> }

// What a stretch erased of the text that stood before it, which is all but the first `kept`
// symbols. `at` is when it began to.
data Erasure { kept: Size, erased: List<Symbol>, at: Millis? }

// `has_reply` is asked about each pause, with the times of the keys at its start and its end.
pub fn find(speaker: Name, events: [Event], has_reply: fn(Millis, Millis) -> Bool) -> List<Note> {
  var notes = List<Note>(), text = List<Symbol>(), first = 0

  // Where the text ended at earlier replies, if nothing before that has been erased since.
  var places = List<Size>()
  for end in stretch_ends(events, has_reply) {
    erasure = apply(edit text, events[first..end])
    while places.last() is some(place) and place > erasure.kept { _ = places.pop() }

    // Text that's retyped just as it was makes no note, so its line needn't be read, however long.
    is_change = erasure.erased.any(symbol => symbol is not :line_break)
      and erasure.erased != text[erasure.kept..]
    if is_change and erasure.at is some(at) {
      start = quote_start(text[..erasure.kept], places.last() else 0)
      was = quote(text[start..erasure.kept] + erasure.erased)
      now = quote(text[start..]).first_items(was.size)
      if was != now {
        notes.push(Note { speaker, at: max(at, notes.last()?.at else 0), was, now })
      }
    }

    places.push(text.size)
    first = end
  }

  notes
}

// A stretch ends with the key that begins a reply's pause, so keys lost in the pause are in the
// next.
fn stretch_ends(events: [Event], has_reply: fn(Millis, Millis) -> Bool) -> List<Size> {
  var ends = List<Size>(), last_key: (Size, Millis)? = none
  for index, event in events {
    if event is :keystroke(keystroke) and keystroke.key.is_pressed() {
      if last_key is some((end, start)) and has_reply(start, keystroke.at) { ends.push(end) }
      last_key = (index + 1, keystroke.at)
    }
  }

  ends.push(events.size)
  ends
}

fn apply(edit text: List<Symbol>, stretch: [Event]) -> Erasure {
  var kept = text.size, erased = List<Symbol>(), at: Millis? = none
  for event in stretch {
    match event {
      :gap(gap, _) => text.push(:mark(gap))
      :keystroke(keystroke) => match keystroke.key {
        :character(character) => text.push(:character(character))
        :enter => text.push(:line_break)
        :backspace => if erase_last(edit text) is some(symbol) and text.size < kept {
          kept = text.size
          erased.push(symbol)
          at = at else keystroke.at
        }
        :hang_up => {}
      }
    }
  }

  erased.reverse()
  Erasure { kept, erased, at }
}

fn erase_last(edit text: List<Symbol>) -> Symbol? {
  if text.last() is some(:mark(_)) { none } else { text.pop() }
}

// The beginning of the last line that was kept, or `place` if that's further along.
fn quote_start(kept: [Symbol], place: Size) -> Size {
  line_break = kept[place..].find_last_where(symbol => symbol is :line_break) else return place
  place + line_break + 1
}

fn quote(symbols: [Symbol]) -> List<Text> { lines.to_read(lines.spell(symbols)) }
