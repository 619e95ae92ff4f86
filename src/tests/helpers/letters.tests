// Writes timed typing in which no letter comes twice, so that a test can follow each one.

pub type Person = ann | ben | mum
pub type Press = letter | space | enter | backspace

pub const delays_ms = [0, 150, 300, 4000, 12_000]
pub type Delay = Int where 0 <= it < delays_ms.size

// Each key has a letter of its own, so that one that's doubled or moved can't pass for another.
pub fn letter_for(index: Int) -> Char {
  Char.of(u32(0x4e00 + index)) else panic("it's a Han letter")
}

pub fn typing_line(at: Int, person: Person, press: Press, letter: Char) -> Text {
  key = match press {
    :letter => "{letter}"
    :space => " "
    :enter => `\n`
    :backspace => `\b`
  }

  "{at / 1000}.{(at % 1000).zero_pad(3)} {person.name}: {key}\n"
}
