// The speaker's pause begins at 1 second.
fn is_replied_to(end: Millis, others: [Millis]) -> Bool {
  own: List<Millis> = [0, 1000, 1000, end]
  has_reply(1000, end, Timeline(own), Timeline(own + others))
}

test "a reply is a pause of 2 seconds, to the millisecond" {
  expect is_replied_to(3000, [2000])
  expect not is_replied_to(each(2999, 1000, 0), [1000, 1500, 2000])
}

test "one key of someone else's makes a reply, even at the very start or end of the pause" {
  expect is_replied_to(5000, [each(1000, 1001, 4999, 5000)])
  expect not is_replied_to(5000, [999, 5001])
  expect not is_replied_to(5000, [])
}
