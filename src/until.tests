test "a time takes the whole of its second" {
  expect parse("0:00")?.last == 999
  expect parse("0:08")?.last == 8999
  expect parse("59:59")?.last == 3_599_999
  expect parse("1:02:03")?.last == 3_723_999
  expect parse("100:00:00")?.last == 360_000_999
}

test "what no heading shows is refused" {
  expect parse(each("8", "0:60", "05:00", "75:00", "60:00", "00:08", "0:8", "0:008")) is none
  expect parse(each("0:00:08", "01:02:03", "1:2:03", "1:60:00", "1:00:60", "1:00:00:00")) is none
  expect parse(each("", ":", ":08", "0:", ":00:08", "1::08", "0:08:", "0:08.5", "1_0:00")) is none
  expect parse(each(" 0:08", "0:08 ", "0:08\n", "+0:08", "-0:08", "0:+8", "٠:08", "0:0a")) is none
}

test "a time that's later than any key can be is fine" {
  expect parse("2501999792:58:59")?.last == 9_007_199_254_739_999

  written = each("2501999792:59:00", "2501999793:00:00", "{"9".repeat(40)}:59:59")
  expect parse(written) == Until { written, last: (1 << 53) - 1 }
}

test "any heading's time can be given to --until, and takes just the rest of that second" (
  drawn: Millis,
) {
  for at in [drawn, drawn % 3_600_000, drawn % 360_000_000] {
    given = Until.read(transcript.heading_time(at)) else panic("a heading's time is refused")
    expect given.last == min(at - at % 1000 + 999, (1 << 53) - 1)
  }
}

// It tries every text of up to seven characters, from the few that matter.
test "--until takes no other spelling of a time" {
  var texts: List<Text> = [""]
  for _ in 0..7 {
    texts = texts.flat_map(text => ["0", "5", "6", ":"].map(next => "{text}{next}"))
    for text in texts {
      if Until.read(text) is some(given) { expect transcript.heading_time(given.last) == text }
    }
  }
}
