import ./keys { Keystroke }
import ./screen { events_of }

// Someone else replies at each | in the script.
fn notes_in(script: Str) -> List<Note> {
  columns = script.char_list()
  find("Ann", events_of(script), (start, end) => columns[start / 1000..end / 1000].has('|'))
}

fn quotes(script: Str) -> List<Text> {
  notes_in(script).map(note => "{note.was.join("/")} > {note.now.join("/")}")
}

test "only erasing what had a reply is a change" {
  expect quotes("at 3|<4") == ["at 3 > at 4"]
  expect quotes(each("at 3<4", "at 3<4|!", "at| 3<4", "a<|<b", "|<")).is_empty()
}

test "erasing a space is a change, and erasing only Enters isn't" {
  expect quotes("no |<w") == ["no > now"]
  expect quotes("no//|<<w").is_empty()
}

test "all the erasing up to the next reply makes one note" {
  expect quotes("abc|<x<<yz") == ["abc > ayz"]
  expect quotes("at 3|<4|<5") == ["at 3 > at 4", "at 4 > at 5"]
  expect quotes("at 3|<|4") == ["at 3 > at"]
}

test "quotes start with the line that the erasing went furthest back into" {
  expect quotes("hi/ab/cd|<<x") == ["cd > x"]
  expect quotes("hi/ab/cd|<<<x") == ["ab/cd > abx"]
  expect quotes("hi/ab/cd|<<<</x") == ["ab/cd > a/x"]
}

test "quotes start where the text ended at an earlier reply, if that's further along the line" {
  expect quotes("hi|yo|at 3|<4") == ["at 3 > at 4"]
  expect quotes("hi|yo|<<ok") == ["yo > ok"]
  expect quotes("hi|yo/at 3|<4") == ["at 3 > at 4"]
}

test "such a place goes when anything before it is erased, even if that made no note" {
  expect quotes("hi|yo|ab|<<<x") == ["yoab > yx"]
  expect quotes("hi|yo|<oab|<x") == ["yo > yoab", "yoab > yoax"]
  expect quotes("hi/|<ab|<x") == ["hiab > hiax"]
}

test "Now is cut to as many lines as Was has, and blank ones don't count" {
  expect quotes("a// b /|<<<<<</ /x//y/z") == ["a/b > a/x"]
  expect quotes("a/b|<<<") == ["a/b > "]
}

test "there's no note if Was has no lines, or reads the same as Now" {
  expect quotes(each("a/ |<b", "a| |<b", "ab|<b", "ab|<b /cd", "ab|<</ ab")).is_empty()
  expect quotes("[text lost]|<<<<<<<<<<<#").is_empty()
}

test "a mark is quoted, and stops the erasing" {
  expect quotes("a#b|<<<c#") == ["a[text lost]b > a[text lost]c[text lost]"]
  expect quotes("ab|#<<c").is_empty()
}

test "a mark for keys lost in a pause wasn't standing when it began" {
  expect quotes(each("ab|<c#|d", "ab|<c|#d")) == ["ab > ac"]
  expect quotes("a#|b|<c") == ["[text lost]b > [text lost]c"]
}

test "a hang-up ends no pause" { expect quotes("ab|<c|#$") == ["ab > ac[text lost]"] }

test "a note has the time of the first backspace that erased what had the reply, even an Enter" {
  expect notes_in("ab/|x<<<c").map(note => note.at) == [6000]
}

test "a note is never earlier than its speaker's last, though a change with no note can be" {
  (script, expected) = each(("ab|<c|<d", [3000, 3000]), ("ab|<b|<d", [0, 0]))
  var events = events_of(script)
  events[4] = :keystroke(Keystroke { number: 6, at: 0, key: :backspace })
  notes = find("Ann", events, (start, _) => start is 1000 | 4000)
  expect [notes[0].at, notes[notes.size - 1].at] == expected
}
