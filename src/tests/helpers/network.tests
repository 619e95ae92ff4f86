// Loses, delays and repeats packets. A call is a list of lines, of which the first is the header.
import json
import /src/packets

// Loses a key wherever it was typed, by leaving out each packet that carries it. All else in those
// packets goes too, so encode with no copies, and give the key a letter that's used for nothing
// else.
pub fn without_key(call: [Text], key: Str) -> List<Text> {
  call.filter(line => not line.contains("\"key\":\"{key}\""))
}

// Leaves out one speaker's packets that were sent from one second to another.
pub fn with_outage(call: [Text], name: Str, from: Int, to: Int) -> List<Text> {
  call.filter(line => {
    packet = json.try_decode<packets.Packet>(line) else return true
    packet.speaker != name or not (from * 1000 <= packet.sent <= to * 1000)
  })
}

type OutageLength = Int where 1 <= it <= 12
pub type Fate = arrives | late | twice | lost(OutageLength)

// The header always arrives, and the fates repeat for as long as there are packets.
pub fn deliver(call: [Text], fates: [Fate]) -> List<Text> {
  if fates.is_empty() { return copy call }
  var on_time = copy call[..1], late = List<Text>(), outage_end = 0
  for index, line in call[1..] {
    if index < outage_end { continue }
    match fates[index % fates.size] {
      :arrives => on_time.push(line)
      :late => late.push(line)
      :twice => on_time.extend([line, line])
      :lost(length) => outage_end = index + length
    }
  }

  on_time + late.reversed()
}

// Goes by when each packet was sent, and not by what it holds, so that `encode` is checked too.
pub fn is_carried(name: Str, at: Int, copies: Int, delivered: [Text]) -> Bool {
  for later in 0..=copies {
    start = "\{\"speaker\":\"{name}\",\"sent\":{at - at % 300 + 300 + later * 300},"
    if delivered.any(line => line.starts_with(start)) { return true }
  }

  false
}
