// Where another speaker's turn comes in, and which pauses are answered (rule 7 in NOTES.md).
import server/scenarios { CommandResult }
import /src/main { encoded, run_decode, transcript_of, with_tool }
import ./helpers/letters { Delay, Person, Press, delays_ms, letter_for, typing_line }
import ./helpers/network { without_key }
import ./helpers/printout { without_layout }

const five_turns_typed: List<Text> = [
  "0-2 Ann: Hello",
  "3-5 Edith: Hi dear",
  "6-9 Ann: How are you",
  "10-12 Edith: Fine",
  "13-15 Ann: Good",
]

const five_turns = """
  Ann (0:00)
    Hello

  Edith (0:03)
    Hi dear

  Ann (0:06)
    How are you

  Edith (0:10)
    Fine

  Ann (0:13)
    Good

  """

test "replies are turns of their own, though nobody presses Enter" with scenarios {
  with_tool(() => {
    expect transcript_of(encoded(five_turns_typed)) == five_turns
  })
}

test "the turns are the same when packets are repaired and out of order" with scenarios {
  with_tool(() => {
    lines = encoded(five_turns_typed)
    var delivered = List<Text>(), sent = Map<Bool, Int>()
    for line in lines[1..] {
      edit count = sent.get_or_insert(line.contains("Ann"), 0)
      if count % 3 == 0 { delivered.push(line) }
      count += 1
    }

    expect run_decode(lines[..1] + delivered.reversed()) == CommandResult { stdout: five_turns }
  })
}

test "a pause that isn't answered takes 3 seconds between words, and 10 inside one" with scenarios {
  with_tool(() => {
    call = encoded(
      [
        `0-1 Edith: My\s`,
        "2 Ann: ?",
        "4-5 Edith: car",
        "14.999-15.5 Edith: di",
        "17 Ann: !",
        "25.5-26 Edith: gan",
      ],
      copies: 0,
    )

    expect transcript_of(call)
      == "Edith (0:00)\n  My\n\nAnn (0:02)\n  ?\n\nEdith (0:04)\n  cardi\n\n"
        + "Ann (0:17)\n  !\n\nEdith (0:25)\n  gan\n"
  })
}

test "a reply less than a second from either end of a pause doesn't cut it" with scenarios {
  with_tool(() => {
    expect transcript_of(encoded([
      "0-1 Edith: car",
      `1.999-2.5 Ann: ok\n`,
      "5-6 Edith: di",
      `7-9.001 Ann: yes\n`,
      "10-11 Edith: gan",
    ])) == "Edith (0:00)\n  cardigan\n\nAnn (0:01)\n  ok\n  yes\n"

    expect transcript_of(encoded([
      "0-2 Edith: cardi",
      "3.5-9 Ann: Take your time",
      "8-9 Edith: gan",
    ])) == "Edith (0:00)\n  cardigan\n\nAnn (0:03)\n  Take your time\n"
  })
}

test "a key at the very start or end of a pause is in it" with scenarios {
  with_tool(() => {
    ann = each("2-4 Ann: yes", "5-7 Ann: yes")
    expect transcript_of(encoded(["0-2 Edith: cardi", ann, "7-8 Edith: gan"]))
      .starts_with("Edith (0:00)\n  cardigan\n")
  })
}

test "one key is no answer, even with its copies and a hang-up" with scenarios {
  with_tool(() => {
    expect transcript_of(encoded(["0-2 Edith: cardi", "4 Ann: ?", "7-8 Edith: gan"]))
      == "Edith (0:00)\n  cardigan\n\nAnn (0:04)\n  ?\n"
  })
}

test "an answer can be exactly a second away, use Enter, or come from two people" with scenarios {
  with_tool(() => {
    expect transcript_of(encoded([
      "0-1 Ann: When",
      `2-2.1 Edith: 3\n`,
      "3.1-4 Ann: Good",
      "5 Edith: x",
      "5.5 Ben: y",
      "6.5-7 Ann: Bye",
    ])) == """
      Ann (0:00)
        When

      Edith (0:02)
        3

      Ann (0:03)
        Good

      Edith (0:05)
        x

      Ben (0:05)
        y

      Ann (0:06)
        Bye

      """
  })
}

test "there's no pause before the first key that arrived" with scenarios {
  with_tool(() => {
    call = encoded(["19 Ann: x", `20 Ann: \b`, "20.5 Edith: Yes", "21 Ann: Hi"], copies: 0)
    expect transcript_of(without_key(call, "x"))
      .starts_with("Ann (0:20)\n  [text lost]Hi\n\nEdith (0:20)\n  Yes\n\n[text lost] shows")
  })
}

type Addition = Press where it != :backspace

// Each key is followed by its delay, and the last by another second.
type RemarkKeys = List<(Addition, Delay)> where 2 <= it.size <= 6
data Remark { person: Person, presses: RemarkKeys }

// Each letter of a transcript, in the order that it's printed, with the name that it's under.
fn letters_in_order(printed: Str) -> List<(Text, Char)> {
  var letters = List<(Text, Char)>()
  for block in printed.split_text("\n\n") {
    (heading, some(lines)) = block.cut('\n') else continue
    for letter in without_layout(lines) { letters.push((heading.cut(' ').0, letter)) }
  }

  letters
}

test "people who take turns are printed in the order that they spoke" (remarks: List<Remark>)
    with scenarios {
  var lines = List<Text>(), spoken = List<(Text, Char)>(), at = 0
  for remark in remarks {
    for (press, delay) in remark.presses {
      letter = letter_for(lines.size)
      lines.push(typing_line(at, remark.person, press, letter))
      if press == :letter { spoken.push((remark.person.name, letter)) }
      at += delays_ms[delay]
    }

    at += 1000
  }

  with_tool(() => {
    expect letters_in_order(transcript_of(encoded(lines))) == spoken
  })
}
