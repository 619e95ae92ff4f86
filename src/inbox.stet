// Collects one speaker's keystrokes from their copies, and finds the gaps that are left.
import ./keys { Keystroke, Millis }
import ./screen { Event, Gap }

pub type Inbox { by_number: Map<Int, Keystroke> }

pub fn Inbox.new() -> Inbox { Inbox { by_number: Map() } }

// Keeps the first copy of each keystroke. Returns false if this one contradicts that copy.
pub fn Inbox.add(edit self, keystroke: Keystroke) -> Bool {
  if @by_number.get(keystroke.number) is some(kept) { return kept == keystroke }
  @by_number[keystroke.number] = keystroke
  true
}

// Gaps are only decided here, once the whole call is in, so a packet is never too late to fill one.
pub fn Inbox.events(self) -> List<Event> { with_gaps(@in_typed_order()) }

fn Inbox.in_typed_order(self) -> List<Keystroke> {
  @by_number.values().sorted_by(keystroke => keystroke.number)
}

fn with_gaps(keystrokes: [Keystroke]) -> List<Event> {
  var events = List<Event>(), next = 0, last_at: Millis = 0, has_hung_up = false
  for keystroke in keystrokes {
    if keystroke.number > next {
      events.push(:gap(Gap { first: next, end: keystroke.number }, keystroke.at))
    }

    events.push(:keystroke(keystroke))
    next = keystroke.number + 1
    last_at = keystroke.at
    has_hung_up = keystroke.key is :hang_up
  }

  if not has_hung_up { events.push(:gap(Gap { first: next, end: none }, last_at)) }
  events
}
