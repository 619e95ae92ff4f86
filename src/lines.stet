// Spells a speaker's text as the lines that a person reads.
import unicode
import ./screen { Symbol }

pub const mark = "[text lost]"

pub fn spell(symbols: [Symbol]) -> Text {
  claim result == symbols.flat_map(symbol => spelling(symbol))

  var text = ""
  for symbol in symbols {
    match symbol {
      :character(character) => text.add(character)
      :line_break => text.add("\n")
      :mark(_) => text.add(mark)
    }
  }

  text
}

// Each line is trimmed, and blank ones are left out.
pub fn to_read(text: Str) -> List<Text> {
  claim result == readable_lines(text)

  var lines = List<Text>()
  for line in text.split('\n') {
    words = unicode.trim(line)
    if not words.is_empty() { lines.push(words) }
  }

  lines
}

pub spec fn readable_lines(text: [u8]) -> [Text] {
  text.parts('\n').flat_map(line => words_on(line))
}

// No real text is over the size limit, but a proof's can be.
pub spec fn words_on(line: [u8]) -> [Text] {
  if line.utf8() is some(text) and text.size <= Size.max_items() and unicode.trim(text).size > 0 {
    [unicode.trim(text)]
  } else {
    []
  }
}

pub spec fn spelling(symbol: Symbol) -> [u8] {
  match symbol {
    :character(character) => character.bytes
    :line_break => "\n"
    :mark(_) => "[text lost]"
  }
}

expect to_read(" a b\u{3000}\n\n \nc") == ["a b", "c"]
