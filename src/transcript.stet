// Writes a call for a person to read. Lines aren't wrapped, so that they reflow in large print.
import unicode
import ./keys { Millis }
import ./turns { Speech, Turn }

const mark = "[text lost]"

pub fn write(speeches: [Speech]) -> Text {
  proved require turns.has_each_speaker_once(speeches)

  var blocks = turns.arrange(speeches).map(turn => write_turn(turn))
  losses = speeches.filter_map(speech => describe_loss(speech))
  if not losses.is_empty() {
    blocks.push("""
      {mark} shows where typing never arrived. Corrections may have been lost
      with it, so the words just before it may be wrong. What's missing:
      {losses.join("")}
      """)
  }

  blocks.join("\n")
}

// Everything typed is indented, so nobody can type a line that passes for another's heading.
fn write_turn(turn: Turn) -> Text {
  var text = ""
  if turn.follows_mark { text.add(mark) }
  for symbol in turn.symbols {
    match symbol {
      :character(character) => text.add(character)
      :line_break => text.add("\n")
      :mark(_) => text.add(mark)
    }
  }

  var block = "{turn.speaker} ({clock(turn.at)})\n"
  for line in text.split('\n') {
    words = unicode.trim(line)
    if not words.is_empty() { block.add("  {words}\n") }
  }

  block
}

fn describe_loss(speech: Speech) -> Text? {
  var count = 0, rest: Text? = none
  for piece in speech.pieces {
    :mark(gap) = piece.symbol else continue
    match gap.end {
      some(end) => count += end - gap.first
      none if gap.first == 0 => rest = "everything"
      none => rest = "everything after {clock(piece.at)}"
    }
  }

  var parts = List<Text>()
  if count > 0 { parts.push(count.with_noun("keystroke", "keystrokes")) }
  if rest is some(part) { parts.push(part) }
  if parts.is_empty() { none } else { "  {speech.speaker}: {parts.join(", and ")}\n" }
}

fn clock(at: Millis) -> Text {
  minutes = at / 60_000
  seconds = (at / 1000 % 60).zero_pad(2)
  if minutes < 60 { return "{minutes}:{seconds}" }
  "{minutes / 60}:{(minutes % 60).zero_pad(2)}:{seconds}"
}
