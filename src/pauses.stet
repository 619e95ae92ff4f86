// All the limits on a pause, which runs from one of a speaker's keys to their next: how long it has
// to be, and what other speakers have to type in it.
import ./keys { Millis }

// After a long pause, the speaker may have begun something new. So it both lets a turn come in
// between words, and stops earlier erasing from making what follows a correction.
const long_pause_ms = 3000

// Slow typists hunt for keys, so it takes more than a long pause to cut a word.
const pause_inside_word_ms = 10_000

// An answered pause does all that those two do, however short it is.
const fewest_keys_in_answer = 2
const quiet_around_answer_ms = 1000

// A reply takes less than an answer. It only makes later erasing a change, for `--changes`.
const shortest_reply_ms = 2000

// How long a speaker was idle, and whether others answered in the meantime.
pub data Pause { ms: Int = 0, is_answered: Bool = false }

pub fn Pause.is_long(self) -> Bool { @is_answered or @ms >= long_pause_ms }

pub fn Pause.can_cut_word(self) -> Bool { @is_answered or @ms >= pause_inside_word_ms }

// When some keys were pressed. It's sorted, so that a long call needn't be read for each pause.
pub type Timeline { pub readonly times: List<Millis> }
  claim @times.is_sorted()

pub fn Timeline.new(take times: List<Millis>) -> Timeline {
  claim is_permutation(result.times, old times)

  times.sort()
  Timeline { times }
}

// Counts the keys from `first` to `last`, including those at either end.
pub fn Timeline.count(self, first: Int, last: Int) -> Int {
  require first <= last
  claim result == count_between(@times, first, last)

  from = @times.partition_point(at => at < first)
  to = @times.partition_point(at => at <= last)
  proof count_of_run(@times, first, last, from, to)
  to - from
}

// `everyone` includes the speaker's `own` keys, so that one timeline serves any number of speakers.
pub fn is_answered(start: Millis, end: Millis, own: Timeline, everyone: Timeline) -> Bool {
  claim never panics
  claim terminates
  claim every others: [Millis] {
    if is_permutation(everyone.times, own.times + others) {
      result == is_answer(others, start, end)
    }
  } by {
    counts_decide_the_answer(everyone.times, own.times, others, start, end)
  }

  first = start + quiet_around_answer_ms
  last = end - quiet_around_answer_ms
  if first > last { return false }

  in_middle = everyone.count(first, last) - own.count(first, last)
  in_pause = everyone.count(start, end) - own.count(start, end)
  in_middle >= fewest_keys_in_answer and in_middle == in_pause
}

// The rule, in README.md's words, given when the other speakers pressed their keys.
pub spec fn is_answer(others: [Millis], start: Int, end: Int) -> Bool {
  others.count(at => start <= at <= end) >= 2 and every at in others {
    if start <= at <= end { at - start >= 1000 and end - at >= 1000 }
  }
}

pub fn has_reply(start: Millis, end: Millis, own: Timeline, everyone: Timeline) -> Bool {
  claim never panics
  claim terminates
  claim every others: [Millis] {
    if is_permutation(everyone.times, own.times + others) { result == is_reply(others, start, end) }
  }

  end - start >= shortest_reply_ms and everyone.count(start, end) > own.count(start, end)
}

pub spec fn is_reply(others: [Millis], start: Int, end: Int) -> Bool {
  end - start >= 2000 and others.any(at => start <= at <= end)
}

spec fn count_between(times: [Millis], first: Int, last: Int) -> Int {
  times.count(at => first <= at <= last)
}

proof fn count_of_run(times: [Millis], first: Int, last: Int, from: Int, to: Int) {
  require 0 <= from <= to <= times.size
  require every i, at in times { (first <= at <= last) == (from <= i < to) }
  claim count_between(times, first, last) == to - from

  if times.size > 0 {
    size = times.size - 1
    count_of_run(times[..size], first, last, min(from, size), min(to, size))
  }
}

proof fn counts_decide_the_answer(
  everyone: [Millis],
  own: [Millis],
  others: [Millis],
  start: Int,
  end: Int,
) {
  claim if is_permutation(everyone, own + others) {
    count_between(everyone, start, end) - count_between(own, start, end)
        == count_between(others, start, end)
      and count_between(everyone, start + 1000, end - 1000)
          - count_between(own, start + 1000, end - 1000)
        == count_between(others, start + 1000, end - 1000)
  }

  claim is_answer(others, start, end)
    == (count_between(others, start + 1000, end - 1000) >= 2
      and count_between(others, start + 1000, end - 1000) == count_between(others, start, end))
}
