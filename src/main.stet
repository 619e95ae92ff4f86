import cli
import io
import system
import ./call { Call }
import ./call_file
import ./packets
import ./transcript
import ./typing
import ./until { Until }

// Turns timed typing into a saved live text call, and a saved call into a transcript.
data Options { command: Command }

type Command =
  | encode(typing: cli.FileOrDash?, Encode)  // print timed typing as a call's packets
  | decode(call: cli.FileOrDash?, Decode)    // print a saved call as a transcript

data Encode {
  copies: packets.Copies = 2,  // repeat each keystroke in N later packets
}

data Decode {
  changes: Bool,  // add notes that quote what was changed after a reply
  until: Until?,  // print the call as it stood at this time, such as 0:08 or 1:02:03
}

Options is cli.Cli { command as "COMMAND" }
Decode is cli.Cli { until as "--until TIME" }

// Why a file can't be read as one call.
type Refusal = empty | no_header | second_header(line_number: Int)

Refusal is Shown {
  fn text(self) -> LogLine {
    match self {
      :empty => "the call is empty"
      :no_header => "line 1: expected a call's header, which lists its speakers"
      :second_header(line_number) =>
        "line {line_number}: a second header begins another call, which needs its own file"
    }
  }
}

const exit_damaged: u8 = 1
const exit_bad_input: u8 = 2
const exit_output_lost: u8 = 3

fn encode(input: Path?, copies: packets.Copies) -> u8 {
  var reader = typing.Reader.new(), line_number = 0
  io.reader_or_stdin(input).each_line(line => {
    line_number += 1
    reader.add_line(line)
  }) catch typing.Problem(problem) {
    return report_line(exit_bad_input, line_number, problem.message)
  }

  keystrokes = reader.finish()
  io.with_stdout(add => call_file.write(keystrokes, copies, add)) catch e {
    return report_lost_output(e)
  }

  0
}

fn decode(input: Path?, shows_changes: Bool, end: Until?) -> u8 {
  claim if succeeds and result <= 1 {
    any transcript.write returned text { io.printed() == transcript.label(text, end) }
  }

  // Neither the turns nor the notes can come from a key that's too late.
  claim before Call.speeches(heard) {
    if end is some(given) { heard.has_nothing_after(given.last) }
  }

  claim before Call.notes(heard) {
    if end is some(given) { heard.has_nothing_after(given.last) }
  }

  // The call is only ever cut short at the time that was given.
  claim before Call.hang_up_at(_, last) { end is some(given) and last == given.last }

  // The cut forgets what came later, so all of the call's damage is reported before it.
  claim before Call.hang_up_at(_, _) { read_call returned _ }

  (receiver, exit_code) = read_call(input)
  text = transcribe(receiver, shows_changes, end)
  io.with_stdout(add => add(text)) catch e { return report_lost_output(e) }
  exit_code
}

// Reads a call, reports all of its damage, and returns it with the exit code that's due. A damaged
// packet is as good as a lost one, so the rest of the call is still read.
fn read_call(input: Path?) -> (Call, u8) {
  var reader = io.reader_or_stdin(input), line_number = 1, exit_code: u8 = 0
  header = reader.read_line() else fail Refusal.empty
  var receiver = call_file.read_header(header) else fail Refusal.no_header
  reader.each_line(line => {
    line_number += 1
    if call_file.read_packet(edit receiver, line) is some(damage) {
      exit_code = report_line(exit_damaged, line_number, damage.text())
    }
  }) catch call_file.SecondHeader(_) {
    fail Refusal.second_header(line_number)
  }

  for (speaker, count) in receiver.after_hang_ups() {
    exit_code = report_after_hang_up(speaker, count)
  }

  (receiver, exit_code)
}

fn transcribe(take receiver: Call, shows_changes: Bool, end: Until?) -> Text {
  if end is some(given) { receiver.hang_up_at(given.last) }
  notes = if shows_changes { receiver.notes() } else { [] }
  speeches = receiver.speeches()
  drop(receiver)  // A long call's keystrokes take a lot of memory, which writing can use again.
  transcript.label(transcript.write(speeches, notes), end)
}

fn report_line(exit_code: u8, line_number: Int, message: LogLine) -> u8 {
  io.report(exit_code, "livetext: line {line_number}: {message}")
}

fn report_after_hang_up(speaker: Str, count: Int) -> u8 {
  name = system.unquoted_line(speaker)
  keystrokes = system.unquoted_line(count.with_noun("keystroke", "keystrokes"))
  io.report(exit_damaged, "livetext: {name}: left out {keystrokes} numbered after the hang-up")
}

fn report_lost_output(error: io.Error) -> u8 {
  io.report(exit_output_lost, "livetext: the output is incomplete: {error}")
}

// Fails if the input can't be read, or `decode` refuses it.
fn run(command: Command) -> u8 {
  match command {
    :encode(file, settings) => encode(file?.path(), settings.copies)
    :decode(file, settings) => decode(file?.path(), settings.changes, settings.until)
  }
}

fn main() -> u8 {
  options = cli.read<Options>("livetext") catch e { return cli.report(e) }
  run(options.command) catch e { io.report(exit_bad_input, "livetext: {e}") }
}
