// Writes a call for a person to read. Lines aren't wrapped, so that they reflow in large print.
import unicode
import ./changes { Note }
import ./keys { Millis }
import ./lines { mark, spelling }
import ./screen { Gap, Piece, Symbol }
import ./turns { Speech, Turn }
import ./until { Until }

const explanation = """
  {mark} shows where typing never arrived. Corrections may have been lost
  with it, so the words just before it may be wrong. What's missing:

  """

// A turn or a note, as it's printed.
data Block { at: Millis, text: Text }

// The notes are in their speakers' listed order.
pub fn write(speeches: [Speech], notes: [Note] = []) -> Text {
  proved require turns.has_each_speaker_once(speeches)

  // Every turn and note is printed, with a blank line before the next. Only the list of losses
  // follows them.
  spec printed = in_time_order(turns.arrange(speeches, notes.map(note => note.at)), notes)
    .map(block => block.text)
  spec listed = speeches.filter_map(speech => describe_loss(speech))
  claim if listed.size == 0 { result == printed.join("\n") }
  claim if listed.size > 0 and printed.size > 0 {
    result == printed.join("\n") + "\n" + explanation + listed.join("")
  }

  // With no notes, it's just the turns.
  claim if notes.size == 0 {
    printed == turns.arrange(speeches).map(turn => write_turn(turn))
  }

  arranged = turns.arrange(speeches, notes.map(note => note.at))
  var blocks = in_time_order(arranged, notes).map(block => block.text)
  losses = speeches.filter_map(speech => describe_loss(speech))
  if not losses.is_empty() { blocks.push(explanation + losses.join("")) }
  blocks.join("\n")
}

// A part of a call says so on its first line, so that nobody takes it for the whole.
pub fn label(take text: Text, end: Until?) -> Text {
  claim match end {
    none => result == old text
    some(given) if (old text).size == 0 => result == "The call until " + given.written + "\n"
    some(given) => result == "The call until " + given.written + "\n\n" + old text
  }

  given = end else return text
  first_line = "The call until {given.written}\n"
  if text.is_empty() { first_line } else { "{first_line}\n{text}" }
}

// The sort has to be stable, so that in a tie turns go first, and then notes in the order given.
fn in_time_order(arranged: [Turn], notes: [Note]) -> List<Block> {
  spec of_turns = arranged.map(turn => Block { at: turn.at, text: write_turn(turn) })
  spec of_notes = notes.map(note => Block { at: note.at, text: write_note(note) })
  claim is_permutation(result, of_turns + of_notes)
  claim every i in 1..result.size { result[i - 1].at <= result[i].at }
  claim keeps_ties(result, of_turns + of_notes, (a, b) => a.at < b.at)
  claim if notes.size == 0
      and (every i in 1..arranged.size { arranged[i - 1].at <= arranged[i].at }) {
    result == of_turns
  }

  var blocks = arranged.map(turn => Block { at: turn.at, text: write_turn(turn) })
  blocks.append(notes.map(note => Block { at: note.at, text: write_note(note) }))
  blocks.sort_by(block => block.at)
  blocks
}

// Everything typed is indented, so nobody can type a line that passes for another's heading.
fn write_turn(turn: Turn) -> Text {
  claim result
    == turn.speaker
      + " ("
      + clock(turn.at)
      + ")\n"
      + text_of(turn).parts('\n').flat_map(line => printed_line(line))

  var block = "{turn.speaker} ({clock(turn.at)})\n"
  spec heading = block
  shown = lines.to_read(text_of(turn))
  for index, line in shown {
    invariant block == heading + shown[..index].flat_map(it => "  " + it + "\n")

    block.add("  {line}\n")
  }

  proof lines_are_printed(text_of(turn).parts('\n'))
  block
}

fn text_of(turn: Turn) -> Text {
  claim result
    == (if turn.follows_mark { "[text lost]" } else { "" })
      + turn.symbols.flat_map(symbol => spelling(symbol))
      + (if turn.precedes_mark { "[text lost]" } else { "" })

  var text = lines.spell(turn.symbols)
  if turn.precedes_mark { text.add(mark) }
  if turn.follows_mark { mark + text } else { text }
}

fn write_note(note: Note) -> Text {
  claim result
    == note.speaker
      + " changed this after a reply ("
      + clock(note.at)
      + ")\n"
      + note.was.flat_map(line => "  Was: " + line + "\n")
      + note.now.flat_map(line => "  Now: " + line + "\n")
      + if note.now.size == 0 { "  Now: [nothing]\n" } else { "" }

  var block = "{note.speaker} changed this after a reply ({clock(note.at)})\n"
  for line in note.was { block.add("  Was: {line}\n") }
  for line in note.now { block.add("  Now: {line}\n") }
  if note.now.is_empty() { block.add("  Now: [nothing]\n") }
  block
}

fn describe_loss(speech: Speech) -> Text? {
  spec lost = speech.pieces.sum(piece => keystrokes_lost(piece))
  spec endless = speech.pieces.filter(piece => piece.symbol is :mark(Gap { end: none, .. })).last()
  spec start = "  " + speech.speaker + ": "
  spec counted = decimal_with_commas(lost) + if lost == 1 { " keystroke" } else { " keystrokes" }
  claim (result is none) == (lost <= 0 and endless is none)
  claim if result is some(line) {
    match endless {
      none => line == start + counted + "\n"
      some(piece) if lost > 0 => line == start + counted + ", and " + rest_lost(piece) + "\n"
      some(piece) => line == start + rest_lost(piece) + "\n"
    }
  }

  var count = 0, rest: Text? = none
  for index, piece in speech.pieces {
    invariant count == speech.pieces[..index].sum(it => keystrokes_lost(it))
    invariant match speech.pieces[..index]
        .filter(it => it.symbol is :mark(Gap { end: none, .. }))
        .last() {
      some(last) => rest is some(words) and words == rest_lost(last)
      none => rest is none
    }

    :mark(gap) = piece.symbol else continue
    match gap.end {
      some(end) => count += end - gap.first
      none if gap.first == 0 => rest = "everything"
      none => rest = "everything after {clock(piece.at)}"
    }
  }

  var parts = List<Text>()
  if count > 0 { parts.push(count.with_noun("keystroke", "keystrokes")) }
  if rest is some(part) { parts.push(part) }
  if parts.is_empty() { none } else { "  {speech.speaker}: {parts.join(", and ")}\n" }
}

fn clock(at: Millis) -> Text {
  claim result == elapsed(at)

  minutes = at / 60_000
  seconds = (at / 1000 % 60).zero_pad(2)
  if minutes < 60 { return "{minutes}:{seconds}" }
  "{minutes / 60}:{(minutes % 60).zero_pad(2)}:{seconds}"
}

// A line loses only the spaces at its ends, and is left out if that's all there is.
spec fn printed_line(line: [u8]) -> [u8] {
  if line.utf8() is some(text) and unicode.trim(text).size > 0 {
    "  " + unicode.trim(text) + "\n"
  } else {
    []
  }
}

proof fn lines_are_printed(parts: [[u8]]) {
  claim parts.flat_map(line => printed_line(line))
    == parts.flat_map(line => lines.words_on(line)).flat_map(line => "  " + line + "\n")

  if parts.size > 0 { lines_are_printed(parts[..parts.size - 1]) }
}

spec fn keystrokes_lost(piece: Piece) -> Int {
  if piece.symbol is :mark(Gap { first, end: some(end) }) { end - first } else { 0 }
}

// It's only "everything" if not even the first keystroke arrived.
spec fn rest_lost(piece: Piece) -> [u8] {
  if piece.symbol is :mark(Gap { first: 0, .. }) {
    "everything"
  } else {
    "everything after " + elapsed(piece.at)
  }
}

// M:SS for the first hour, and then H:MM:SS, rounded down.
pub spec fn elapsed(ms: Int) -> [u8] {
  hours = ms / 3_600_000
  minutes = ms % 3_600_000 / 60_000
  seconds = zero_padded(ms % 60_000 / 1000, 2)
  if hours == 0 { return signed_decimal(minutes) + ":" + seconds }
  signed_decimal(hours) + ":" + zero_padded(minutes, 2) + ":" + seconds
}
