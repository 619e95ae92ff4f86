// Who pressed what, and when.
import json { Json }
import unicode

pub type Name = Text where is_name(it), "must be a name, with no control characters or outer spaces"

// Milliseconds since the call began. The bound is the most that any JSON reader keeps exact.
pub type Millis = Int where 0 <= it < 1 << 53

// One character as a person sees it, so that a backspace never leaves half of an emoji.
pub type Character = Text where is_character(it)

// `hang_up` follows a speaker's last keystroke. Without it, nobody could tell that the end of their
// typing was lost.
pub type Key = character(Character) | enter | backspace | hang_up

// A hang-up is sent like a key, but it's no part of an answer, and doesn't begin or end a pause.
pub fn Key.is_pressed(self) -> Bool { self is not :hang_up }

// Each speaker numbers their own keystrokes from 0, and a copy has the number of its original.
pub data Keystroke { number: Size, at: Millis, key: Key }

pub Keystroke is Json

// One speaker's typing as it's sent: the numbers count up from 0, and time never goes back.
pub spec fn is_as_typed(keystrokes: [Keystroke]) -> Bool {
  every i, keystroke in keystrokes {
    keystroke.number == i and (i == 0 or keystrokes[i - 1].at <= keystroke.at)
  }
}

// A key is written as a browser names it. No name is a single character, so they can't be mixed up.
pub Key is Shown {
  fn text(self) -> Text {
    match self {
      :character(character) => character
      :enter => "Enter"
      :backspace => "Backspace"
      :hang_up => "HangUp"
    }
  }
}

pub Key is FromText {
  misfit = "must be one printable character, Enter, Backspace or HangUp"

  fn read(text: Str) -> Key? {
    match text {
      "Enter" => :enter
      "Backspace" => :backspace
      "HangUp" => :hang_up
      else => :character(try Character.of(text))
    }
  }
}

fn is_name(text: Str) -> Bool {
  not text.is_empty() and unicode.trim(text) == text and is_safe_to_print(text)
}

fn is_character(text: Str) -> Bool { unicode.grapheme_count(text) == 1 and is_safe_to_print(text) }

// A control character could move a terminal's cursor, and so erase another speaker's words.
fn is_safe_to_print(text: Str) -> Bool { text.chars.all(c => not c.is_unsafe_to_print()) }

test "a character is what a person sees as one" {
  expect Character.of(each("a", " ", "e\u{301}", "🇬🇧", "👩‍👩‍👧", "❤️")) is not none
  expect Character.of(each("", "ab", "\r", "\n", "\u{8}", "\u{1b}", "\u{202e}")) is none
}

test "a name can head a turn" {
  expect Name.of(each("Ann", "Aunt Zoë", "陈")) is not none
  expect Name.of(each("", " Ann", "Ann\u{a0}", "Ann\nBen")) is none
}
