// Collects one speaker's keystrokes from their copies, and finds the gaps that are left.
import ./keys { Keystroke, Millis }
import ./screen { Event, Gap }

// `hang_up` is the number of the lowest-numbered hang-up so far. A lower one may still come, so the
// keystrokes after it are kept here, and left out as they're read.
pub type Inbox { pub readonly by_number: Map<Int, Keystroke>, pub readonly hang_up: Size? }
  claim every number, keystroke in @by_number { keystroke.number == number }
  claim if @hang_up is some(lowest) { @by_number.get(lowest)?.key == :hang_up }
  claim every number, keystroke in @by_number {
    if keystroke.key is :hang_up { @hang_up is some(lowest) and lowest <= number }
  }

pub fn Inbox.new() -> Inbox {
  claim result.by_number.is_empty()

  Inbox { by_number: Map(), hang_up: none }
}

// Keeps the first copy of each keystroke. Returns false if this one contradicts that copy.
pub fn Inbox.add(edit self, keystroke: Keystroke) -> Bool {
  claim @by_number.get(keystroke.number) == ((old @by_number).get(keystroke.number) else keystroke)
  claim every other: Int {
    other == keystroke.number or @by_number.get(other) == (old @by_number).get(other)
  }

  claim result == (@by_number.get(keystroke.number) == keystroke)

  if @by_number.get(keystroke.number) is some(kept) { return kept == keystroke }
  @by_number[keystroke.number] = keystroke
  if keystroke.key is :hang_up {
    @hang_up = min(@hang_up else keystroke.number, keystroke.number)
  }

  true
}

// The lowest-numbered keystroke that's later than `last` becomes a hang-up, and those after it are
// dropped, whatever their times. Any that were lost just before it may have been in time, so the
// hang-up takes its number, which keeps their gap.
pub fn Inbox.hang_up_at(edit self, last: Millis) {
  claim is_cut_at(self, old self, last)
  claim every _, keystroke in @by_number { keystroke.at <= last }

  first_late = @by_number.values().filter(it => it.at > last).map(it => it.number).min() else return
  @by_number.retain((number, _) => number < first_late)
  @by_number[first_late] = Keystroke { number: first_late, at: last, key: :hang_up }
  @hang_up = min(@hang_up else first_late, first_late)
}

// Such a keystroke is damage, and is treated as though it never arrived.
pub fn Inbox.is_after_hang_up(self, number: Int) -> Bool {
  claim result
    == any earlier, keystroke in @by_number { earlier < number and keystroke.key is :hang_up }

  @hang_up is some(lowest) and lowest < number
}

pub fn Inbox.count_after_hang_up(self) -> Int {
  @by_number.count((number, _) => @is_after_hang_up(number))
}

// Gaps are only decided here, once the whole call is in, so a packet is never too late to fill one.
pub fn Inbox.events(self) -> List<Event> {
  claim is_whole_account(result)
  claim every i in 0..result.size { is_well_placed(result, i) }

  // Nothing follows a hang-up, not even a gap.
  claim every i in 1..result.size { not is_hang_up(result[i - 1]) }

  // Every keystroke that arrived is there, up to the hang-up, and no other.
  claim every number, keystroke in @by_number {
    result.has(:keystroke(keystroke)) == not @is_after_hang_up(number)
  }

  claim every event in result {
    if event is :keystroke(keystroke) { @by_number.get(keystroke.number) == keystroke }
  }

  with_gaps(@in_typed_order())
}

// When each key that arrived was pressed, in no particular order.
pub fn Inbox.key_times(self) -> List<Millis> {
  claim result == @times_pressed()

  var times = List<Millis>()
  for _, keystroke in @by_number {
    if keystroke.key.is_pressed() and not @is_after_hang_up(keystroke.number) {
      times.push(keystroke.at)
    }
  }

  times
}

fn Inbox.in_typed_order(self) -> List<Keystroke> {
  claim is_ascending(result)
  claim every number, keystroke in @by_number {
    result.has(keystroke) == not @is_after_hang_up(number)
  }

  claim every keystroke in result { @by_number.get(keystroke.number) == keystroke }

  var keystrokes = @by_number.values()
  keystrokes.retain(keystroke => not @is_after_hang_up(keystroke.number))
  keystrokes.sort_by(keystroke => keystroke.number)
  keystrokes
}

fn with_gaps(keystrokes: [Keystroke]) -> List<Event> {
  proved require is_ascending(keystrokes)
  claim is_whole_account(result)
  claim every i in 0..result.size { is_well_placed(result, i) }
  claim every keystroke in keystrokes { result.has(:keystroke(keystroke)) }
  claim every event in result {
    if event is :keystroke(keystroke) { keystrokes.has(keystroke) }
  }

  var events = List<Event>(), next = 0, last_at: Millis = 0, has_hung_up = false
  for index, keystroke in keystrokes {
    invariant is_unbroken(events)
    invariant if index == 0 {
      next == 0 and events.size == 0 and not has_hung_up
    } else {
      next == keystrokes[index - 1].number + 1
        and events.last() == :keystroke(keystrokes[index - 1])
        and has_hung_up == (keystrokes[index - 1].key is :hang_up)
    }

    if keystroke.number > next {
      events.push(:gap(Gap { first: next, end: keystroke.number }, keystroke.at))
    }

    events.push(:keystroke(keystroke))
    next = keystroke.number + 1
    last_at = keystroke.at
    has_hung_up = keystroke.key is :hang_up
  }

  if not has_hung_up { events.push(:gap(Gap { first: next, end: none }, last_at)) }
  events
}

// Enter and Backspace count as keys, and a hang-up doesn't. Only keys that arrived count, each
// once, and none after the hang-up.
pub spec fn Inbox.times_pressed(self) -> [Millis] {
  @by_number.values()
    .filter(keystroke => keystroke.key is not :hang_up and not @is_after_hang_up(keystroke.number))
    .map(keystroke => keystroke.at)
}

// Keystrokes are kept up to the first that's too late, which is now a hang-up. Nothing is added.
pub spec fn is_cut_at(after: Inbox, before: Inbox, last: Millis) -> Bool {
  (every number, _ in after.by_number { before.by_number.has(number) })
    and every number, keystroke in before.by_number {
      if (any earlier, it in before.by_number { earlier < number and it.at > last }) {
        not after.by_number.has(number)
      } else if keystroke.at > last {
        after.by_number.get(number) is some(it) and it.at == last and it.key is :hang_up
      } else {
        after.by_number.get(number) == keystroke
      }
    }
}

spec fn is_ascending(keystrokes: [Keystroke]) -> Bool {
  every i in 1..keystrokes.size { keystrokes[i - 1].number < keystrokes[i].number }
}

// An event stands for the keystrokes from `first_of` up to `end_of`, where none means no end.
spec fn first_of(event: Event) -> Int {
  match event {
    :keystroke(keystroke) => keystroke.number
    :gap(gap, _) => gap.first
  }
}

spec fn end_of(event: Event) -> Int? {
  match event {
    :keystroke(keystroke) => keystroke.number + 1
    :gap(gap, _) => gap.end
  }
}

// The events start at number 0, none is empty, and each begins just where the one before it ends.
spec fn is_unbroken(events: [Event]) -> Bool {
  (events.size == 0 or first_of(events[0]) == 0)
    and (every event in events {
      if end_of(event) is some(end) { first_of(event) < end }
    })
    and every i in 1..events.size { end_of(events[i - 1]) == first_of(events[i]) }
}

spec fn is_hang_up(event: Event) -> Bool { event is :keystroke(it) and it.key is :hang_up }

// The events run to the speaker's hang-up, or else end with a gap that has no end.
pub spec fn is_whole_account(events: [Event]) -> Bool {
  last = events.last() else return false
  follows_hang_up = events.size > 1 and is_hang_up(events[events.size - 2])
  is_unbroken(events) and (is_hang_up(last) or (end_of(last) is none and not follows_hang_up))
}

// A gap is a whole run of lost keystrokes, so it has just one mark. It has the time of the
// keystroke after it, or if it has no end, that of the one before.
spec fn is_well_placed(events: [Event], i: Int) -> Bool {
  some(:gap(gap, at)) = events.get(i) else return true
  if gap.end is none and i == 0 { return at == 0 }
  neighbor = if gap.end is none { i - 1 } else { i + 1 }
  events.get(neighbor) is some(:keystroke(keystroke)) and keystroke.at == at
}

pub spec fn covers(event: Event, number: Int) -> Bool {
  first_of(event) <= number and if end_of(event) is some(end) { number < end }
}

// No keystroke is applied twice, and none is both applied and marked as lost.
pub proof fn nothing_counts_twice(events: [Event], i: Size, j: Size, number: Int) {
  require is_whole_account(events), i < j < events.size
  claim not (covers(events[i], number) and covers(events[j], number))
}

// A keystroke that never arrived is in a gap, unless the speaker had hung up before it.
pub proof fn nothing_is_skipped(events: [Event], number: Size) {
  require is_whole_account(events)
  claim events.any(event => covers(event, number))
    or (events.last() is some(last) and is_hang_up(last) and first_of(last) < number)

  covered_so_far(events, events.size - 1, number)
}

proof fn covered_so_far(events: [Event], i: Size, number: Size) {
  require is_unbroken(events), i < events.size
  claim events.any(event => covers(event, number))
    or (end_of(events[i]) is some(end) and end <= number)

  if i > 0 { covered_so_far(events, i - 1, number) }
}
