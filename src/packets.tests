import ./keys { Millis }

fn pressed_at(times: [Millis]) -> List<Keystroke> {
  List.filled_by(times.size, number => Keystroke { number, at: times[number], key: :enter })
}

fn numbers(keystrokes: [Keystroke]) -> List<Int> { keystrokes.map(keystroke => keystroke.number) }

fn outline(packets: [Packet]) -> List<Text> {
  packets.map(it => "{it.sent} {it.speaker} {numbers(it.copies)} {numbers(it.new)}")
}

test "copies follow a keystroke into a silence, and then the packets stop" {
  expect outline(send("Ann", pressed_at([0, 299, 300, 9000]), 2)) == [
    "300 Ann [] [0, 1]",
    "600 Ann [0, 1] [2]",
    "900 Ann [0, 1, 2] []",
    "1200 Ann [2] []",
    "9300 Ann [] [3]",
    "9600 Ann [3] []",
    "9900 Ann [3] []",
  ]
}

test "speakers' packets are interleaved by time" {
  var typing = Map<Name, List<Keystroke>>()
  typing["Ann"] = pressed_at([0, 700])
  typing["Ben"] = pressed_at([400])
  expect outline(send_all(typing, 0)) == ["300 Ann [] [0]", "600 Ben [] [0]", "900 Ann [] [1]"]
}

type NearTime = Int where 0 <= it <= 6000

test "a packet repeats just what was new in those before it" (times: [NearTime], copies: Copies) {
  keystrokes = pressed_at(times.sorted().map(at => Millis(at)))
  packets = send("Ann", keystrokes, copies)
  expect packets.flat_map(packet => packet.new) == keystrokes
  for index, packet in packets {
    expect packet.copies == packets[..index].last_items(copies).flat_map(earlier => earlier.new)
    expect packet.new.is_empty() or index + copies < packets.size
  }
}
