// The speaker types keystrokes 0 to 4, a second apart, and hangs up with number 5.
fn typed(number: Size) -> Keystroke {
  Keystroke { number, at: number * 1000, key: if number == 5 { :hang_up } else { :character("a") } }
}

fn outline(arrivals: [Size], until: Millis? = none) -> Text {
  var inbox = Inbox.new()
  for number in arrivals { _ = inbox.add(typed(number)) }
  if until is some(last) { inbox.hang_up_at(last) }
  words: List<Text> = inbox.events().map(event => match event {
    :keystroke(keystroke) => "{keystroke.number}"
    :gap(Gap { first, end: some(end) }, _) => "({first}..{end})"
    :gap(Gap { first, end: none }, _) => "({first}..)"
  })

  words.join(" ")
}

test "copies count once, in whatever order they come" {
  expect outline([0, 0, 1, 0, 1, 2, 3, 4, 5, 5]) == "0 1 2 3 4 5"
  expect outline([5, 4, 3, 2, 3, 1, 0, 4]) == "0 1 2 3 4 5"
}

test "a gap is found at the start, in the middle and at the end" {
  expect outline([2, 3, 4, 5]) == "(0..2) 2 3 4 5"
  expect outline([0, 2, 5]) == "0 (1..2) 2 (3..5) 5"
  expect outline([0, 1]) == "0 1 (2..)"
  expect outline([]) == "(0..)"
}

test "what's numbered after the hang-up is left out, whenever it comes" {
  expect outline([0, 1, 2, 3, 4, 5, 6]) == "0 1 2 3 4 5"
  expect outline([9, 0, 5, 7]) == "0 (1..5) 5"
  expect outline([0, 9]) == "0 (1..9) 9 (10..)"
}

test "hanging up early keeps the gaps that may have been in time, and no others" {
  expect outline([0, 1, 2, 4], until: 1999) == "0 1 2"
  expect outline([5, 4, 1, 0], until: 1999) == "0 1 (2..4) 4"
  expect outline([0, 1], until: 1999) == "0 1 (2..)"
  expect outline([], until: 1999) == "(0..)"
}

test "hanging up early doesn't bring back what's after the real hang-up" {
  expect outline([0, 5, 6, 9], until: 7999) == "0 (1..5) 5"
}

test "a huge gap costs no more than a small one" {
  var inbox = Inbox.new()
  expect inbox.add(Keystroke { number: 1 << 56, at: 7, key: :hang_up })
  expect inbox.events()[0] == :gap(Gap { first: 0, end: 1 << 56 }, 7)
}

test "a copy that differs is reported, and the first one stands" {
  var inbox = Inbox.new()
  expect inbox.add(typed(0))
  expect inbox.add(typed(0))
  expect not inbox.add(Keystroke { ..typed(0), key: :backspace })
  expect inbox.events()[0] == :keystroke(typed(0))
}
