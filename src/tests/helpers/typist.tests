// Writes timed typing for drawn tests, along with the keystrokes that README.md says it stands for.
import ../../keys { Key, Keystroke }

table Person | shown: Str {
  ann        | "Ann"
  small_ann  | "ann"
  aunt       | "Aunt Zoë"
}

table Press    | written: Str | key: Key {
  letter       | "n"          | :character("n")
  other_letter | "b"          | :character("b")
  colon        | ":"          | :character(":")
  hash         | "#"          | :character("#")
  quote        | "\""         | :character("\"")
  accented     | "e\u{301}"   | :character("e\u{301}")
  flag         | "🇬🇧"         | :character("🇬🇧")
  family       | "👩‍👩‍👧"         | :character("👩‍👩‍👧")
  space        | " "          | :character(" ")
  shown_space  | `\s`         | :character(" ")
  backslash    | `\\`         | :character("\\")
  enter        | `\n`         | :enter
  backspace    | `\b`         | :backspace
}

const lengths_ms = [0, 1, 299, 300, 1000, 3000, 12_001, 4_000_000]
type Length = Int where 0 <= it < lengths_ms.size
type Presses = List<Press> where 1 <= it.size <= 6

// A line begins after a wait, which runs from the same speaker's last line, so speakers overlap.
pub data Line { person: Person, wait: Length, range: Length?, presses: Presses, has_comment: Bool }

pub type FewLines = List<Line> where it.size <= 12

pub data Typed { text: Text, keystrokes: Map<Text, List<Keystroke>> }

pub fn type_out(lines: [Line]) -> Typed {
  var typed = Typed { text: "", keystrokes: Map() }
  for Line { person, wait, range, presses, has_comment } in lines {
    edit own = typed.keystrokes.get_or_insert(person.shown, [])
    start = (own.last()?.at else 0) + lengths_ms[wait]
    length = range.map(it => lengths_ms[it]) else 0
    for index, press in presses {
      at = start + length * index / max(presses.size - 1, 1)
      own.push(Keystroke { number: own.size, at, key: press.key })
    }

    times = if range is none {
      seconds(start)
    } else {
      "{seconds(start)}-{seconds(start + length)}"
    }

    if has_comment { typed.text.add("# 1 Ann: not typed\n \n") }
    typed.text.add("{times} {person.shown}: {presses.map(press => press.written).join("")}\n")
  }

  for _, edit own in typed.keystrokes {
    own.push(Keystroke { number: own.size, at: own[own.size - 1].at, key: :hang_up })
  }

  typed
}

fn seconds(ms: Int) -> Text {
  "{ms / 1000}.{(ms % 1000).zero_pad(3)}".without_trailing_zeros()
}
