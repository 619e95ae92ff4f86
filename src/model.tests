// A slow, plain decoder for tests to compare with. It's written from README.md and NOTES.md, and
// shares no code with the real one.
import ./keys { Key, Keystroke }

// One person's keystrokes of which a copy arrived, in the order that they were typed.
pub data Heard { name: Text, keystrokes: List<Keystroke> }

// One character, line break or mark that was left standing, and the pause before it. A correction
// also has the time of the text that it `replaces`.
data Cell {
  text: Text,
  at: Int,
  replaces: Int? = none,
  idle_ms: Int = 0,
  was_answered: Bool = false,
  follows_enter: Bool = false,
}

// `began` is when the speaker began the stretch of text that holds this cell, and `first_began` is
// when they did so before any correction.
data Placed { began: Int, first_began: Int, name: Text, text: Text, is_after_mark: Bool }

const mark = "[text lost]"

// The whole of what `decode` should print, given the speakers in the header's order.
pub fn transcript(arrived: [Heard], shows_changes: Bool = false) -> Text {
  call = arrived.map(heard => up_to_hang_up(heard))
  notes = if shows_changes { call.flat_map(heard => notes_on(heard, call)) } else { [] }

  // Each note is the only turn of a speaker of its own, who is listed after the real ones.
  names = call.map(heard => heard.name) + notes.map(note => note.name)
  placed = call.flat_map(heard => place(heard.name, standing(heard, call))) + notes
  turns = in_turns(placed.sorted_by(it => it.began), names)
  var blocks = List<Text>()
  for index, turn in turns {
    blocks.push(if notes.has(turn[0]) { turn[0].text } else { block(turn, turns[index + 1..]) })
  }

  missing = call.map(heard => what_is_missing(heard)).join("")
  if missing != "" {
    blocks.push(
      "[text lost] shows where typing never arrived. Corrections may have been lost\n"
        + "with it, so the words just before it may be wrong. What's missing:\n{missing}"
    )
  }

  blocks.join("\n")
}

// Everyone who's still typing at the end of this second hangs up then.
pub fn until(arrived: [Heard], second: Int) -> List<Heard> {
  arrived.map(heard => {
    var keystrokes = List<Keystroke>()
    for keystroke in up_to_hang_up(heard).keystrokes {
      if keystroke.at / 1000 > second {
        keystrokes.push(Keystroke { ..keystroke, at: second * 1000 + 999, key: :hang_up })
        break
      }

      keystrokes.push(keystroke)
    }

    Heard { name: heard.name, keystrokes }
  })
}

fn up_to_hang_up(heard: Heard) -> Heard {
  first = heard.keystrokes.find_where(it => it.key == :hang_up) else return heard
  Heard { name: heard.name, keystrokes: heard.keystrokes[..first + 1] }
}

fn standing(heard: Heard, call: [Heard]) -> List<Cell> {
  others = call.filter(it => it.name != heard.name).flat_map(it => key_times(it.keystrokes))
  var cells = List<Cell>(), next = Cell { text: "", at: 0 }, replaces: Int? = none

  // For each place where Enter was pressed, how much there is to read before it.
  var enters = List<Int>()
  for index, Keystroke { number, at, key } in heard.keystrokes {
    earlier = heard.keystrokes[..index]
    if number > 0 and not earlier.any(it => it.number == number - 1) {
      add(edit cells, Cell { text: mark, at }, enters)
    }

    if key == :hang_up { continue }
    if key_times(earlier).last() is some(start) {
      next.idle_ms = max(next.idle_ms, at - start)
      if is_answered(start, at, others) { next.was_answered = true }
      if is_answered(start, at, others) or at - start >= 3000 { replaces = none }
    }

    if key != :backspace {
      if key == :enter {
        enters.push(to_read(cells))
        replaces = none
      }

      add(edit cells, Cell { ..next, text: text_of(key), at, replaces }, enters)
      next = Cell { text: "", at: 0 }
      if not is_space(text_of(key)) { replaces = none }
    } else if cells.last() is some(cell) and cell.text != mark {
      next = copy cell
      cells.truncate(cells.size - 1)
      enters.retain(before => before <= to_read(cells))
      if not is_space(next.text) { replaces = first_typed(next) }
    }
  }

  last = heard.keystrokes.last()
  if last?.key != :hang_up {
    add(edit cells, Cell { text: mark, at: last?.at else 0 }, enters)
  }

  cells
}

// The first thing to read after Enter is never a correction.
fn add(edit cells: List<Cell>, cell: Cell, enters: [Int]) {
  follows_enter = not is_space(cell.text) and enters.has(to_read(cells))
  cells.push(Cell {
    ..cell,
    follows_enter,
    replaces: if follows_enter { none } else { cell.replaces },
  })
}

fn to_read(cells: [Cell]) -> Int { cells.count(cell => not is_space(cell.text)) }

// Whether erasing from this position on, and typing it again, retypes a line from its beginning.
pub fn is_whole_line(heard: Heard, position: Int) -> Bool {
  standing(heard, [])[position..].first_where(cell => not is_space(cell.text))?.follows_enter
    == true
}

fn first_typed(cell: Cell) -> Int { min(cell.at, cell.replaces else cell.at) }

fn key_times(keystrokes: [Keystroke]) -> List<Int> {
  keystrokes.filter(it => it.key != :hang_up).map(it => it.at)
}

fn is_answered(start: Int, end: Int, others: [Int]) -> Bool {
  inside = others.filter(at => start <= at <= end)
  inside.size >= 2 and inside.all(at => start + 1000 <= at <= end - 1000)
}

fn text_of(key: Key) -> Text {
  if key is :character(text) { text } else { "\n" }
}

fn is_space(text: Str) -> Bool { text.chars.all(c => c.is_space()) }

// A stretch begins with the first thing to read after a place where another speaker can come in.
fn place(name: Str, cells: [Cell]) -> List<Placed> {
  var placed = List<Placed>(), is_open = true, first_began = 0
  for index, cell in cells {
    before = cells.get(index - 1)?.text else ""
    is_between_words =
      is_space(cell.text) or is_space(before) or [mark, ".", "?", "!", "。", "？", "！"].has(before)
    needed_ms = if is_between_words { 3000 } else { 10_000 }
    if cell.follows_enter or cell.was_answered or cell.idle_ms >= needed_ms { is_open = true }

    var began = placed.last()?.began
    if is_open and (before == mark or not is_space(cell.text)) {
      first_began = max(began else 0, first_typed(cell))
      began = max(began else 0, cell.at)
      is_open = false
    }

    if began is some(at) {
      placed.push(Placed {
        began: at,
        first_began,
        name,
        text: cell.text,
        is_after_mark: before == mark,
      })
    }
  }

  placed
}

// A cell goes in its speaker's last turn, unless another had begun before the cell's stretch first
// did.
fn in_turns(placed: [Placed], names: [Text]) -> List<List<Placed>> {
  var turns = List<List<Placed>>()
  for cell in placed {
    last = turns.find_last_where(turn => turn[0].name == cell.name)
    if last is some(own)
        and turns[own + 1..].all(
          turn => (turn[0].began, listed(turn[0], names)) > (cell.first_began, listed(cell, names))
        ) {
      turns[own].push(cell)
    } else {
      turns.push([cell])
    }
  }

  turns
}

fn listed(cell: Placed, names: [Text]) -> Int {
  names.find(cell.name) else panic("every cell is a speaker's")
}

// If the speaker's next turn begins with a mark of its own, this one ends with it too.
fn block(turn: [Placed], later: [List<Placed>]) -> Text {
  var text = "{if turn[0].is_after_mark { mark } else { "" }}{turn.map(it => it.text).join("")}"
  if later.first_where(it => it[0].name == turn[0].name) is some(next) and next[0].text == mark {
    text.add(mark)
  }

  lines = text.split('\n').filter(line => not is_space(line)).map(line => "  {trimmed(line)}\n")
  "{turn[0].name} ({elapsed(turn[0].began)})\n{lines.join("")}"
}

fn trimmed(line: Str) -> Text {
  var chars = line.char_list()
  while chars[0].is_space() { chars.remove(0) }
  while chars[chars.size - 1].is_space() { chars.truncate(chars.size - 1) }
  chars.map(c => "{c}").join("")
}

fn elapsed(ms: Int) -> Text {
  hours = ms / 3_600_000
  minutes = (ms - hours * 3_600_000) / 60_000
  seconds = (ms - hours * 3_600_000 - minutes * 60_000) / 1000
  start = if hours > 0 { "{hours}:{minutes / 10}{minutes % 10}" } else { "{minutes}" }
  "{start}:{seconds / 10}{seconds % 10}"
}

// The text after each keystroke that arrived, and then when the typing ends.
pub fn history(heard: Heard) -> List<List<Text>> {
  var texts = List<List<Text>>(), text = List<Text>(), next = 0
  for Keystroke { number, key, .. } in heard.keystrokes {
    if number != next { text.push(mark) }
    next = number + 1
    if key == :backspace and text.last() != mark { _ = text.pop() }
    if key != :backspace and key != :hang_up { text.push(text_of(key)) }
    texts.push(text)
  }

  if heard.keystrokes.last()?.key != :hang_up { text.push(mark) }
  texts + [text]
}

// The index of each keystroke that begins a reply's pause.
pub fn replies_to(heard: Heard, call: [Heard]) -> List<Int> {
  others = call.filter(it => it.name != heard.name).flat_map(it => key_times(it.keystrokes))
  own = key_times(heard.keystrokes)
  var replies = List<Int>()
  for i in 0..own.size - 1 {
    if own[i + 1] - own[i] >= 2000 and others.any(at => own[i] <= at <= own[i + 1]) {
      replies.push(i)
    }
  }

  replies
}

fn notes_on(heard: Heard, call: [Heard]) -> List<Placed> {
  texts = history(heard)
  replies = replies_to(heard, call)
  var notes = List<Placed>()
  for index, reply in replies {
    end = replies.get(index + 1) else texts.size - 1
    stood = texts[reply]
    furthest = shortest(texts[reply..end + 1])
    if stood[furthest..].all(it => it == "\n") { continue }

    var start = furthest
    while start > 0 and stood[start - 1] != "\n" { start -= 1 }
    for earlier in replies[..index] {
      ended = texts[earlier].size
      if ended > start and shortest(texts[earlier..end + 1]) == ended { start = ended }
    }

    was = quoted(stood[start..])
    var now = quoted(texts[end][start..])
    while now.size > was.size { _ = now.pop() }
    if was.is_empty() or was == now { continue }
    if now.is_empty() { now.push("[nothing]") }

    var first = reply
    while texts[first].size >= stood.size { first += 1 }
    at = max(heard.keystrokes[first].at, notes.last()?.began else 0)
    quotes = was.map(line => "  Was: {line}\n") + now.map(line => "  Now: {line}\n")
    notes.push(Placed {
      began: at,
      first_began: at,
      name: "{heard.name}\n{index}",
      text: "{heard.name} changed this after a reply ({elapsed(at)})\n{quotes.join("")}",
      is_after_mark: false,
    })
  }

  notes
}

fn shortest(texts: [List<Text>]) -> Int {
  texts.map(text => text.size).min() else panic("there's a text at the reply")
}

fn quoted(text: [Text]) -> List<Text> {
  text.join("").split('\n').filter(line => not is_space(line)).map(line => trimmed(line))
}

fn what_is_missing(heard: Heard) -> Text {
  last = heard.keystrokes.last() else return "  {heard.name}: everything\n"
  count = last.number + 1 - heard.keystrokes.size
  counted = if count == 1 { "1 keystroke" } else { "{count.with_commas()} keystrokes" }
  rest = "everything after {elapsed(last.at)}"
  match (count > 0, last.key == :hang_up) {
    (false, true) => ""
    (true, true) => "  {heard.name}: {counted}\n"
    (false, false) => "  {heard.name}: {rest}\n"
    (true, false) => "  {heard.name}: {counted}, and {rest}\n"
  }
}
