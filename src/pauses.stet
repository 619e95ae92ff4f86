// Tells whether other speakers answered in a pause, which runs from one of a speaker's keys to
// their next.
import ./keys { Millis }

const fewest_keys_in_answer = 2
const quiet_around_answer_ms = 1000

// When some keys were pressed. It's sorted, so that a long call needn't be read for each pause.
pub type Timeline { times: List<Millis> }
  claim @times.is_sorted()

pub fn Timeline.new(take times: List<Millis>) -> Timeline {
  times.sort()
  Timeline { times }
}

// Counts the keys from `first` to `last`, including those at either end.
fn Timeline.count(self, first: Int, last: Int) -> Int {
  @times.partition_point(at => at <= last) - @times.partition_point(at => at < first)
}

// `everyone` includes the speaker's `own` keys, so that one timeline serves any number of speakers.
pub fn is_answered(start: Millis, end: Millis, own: Timeline, everyone: Timeline) -> Bool {
  first = start + quiet_around_answer_ms
  last = end - quiet_around_answer_ms
  if first > last { return false }

  in_middle = everyone.count(first, last) - own.count(first, last)
  in_pause = everyone.count(start, end) - own.count(start, end)
  in_middle >= fewest_keys_in_answer and in_middle == in_pause
}
