import cli
import io
import ./call_file
import ./packets
import ./typing

// Turns timed typing into a saved live text call.
data Options { command: Command }

type Command =
  | encode(typing: cli.FileOrDash?, Encode)  // print timed typing as a call's packets

data Encode {
  copies: packets.Copies = 2,  // repeat each keystroke in N later packets
}

Options is cli.Cli { command as "COMMAND" }

const exit_bad_input: u8 = 2
const exit_output_lost: u8 = 3

fn encode(input: Path?, copies: packets.Copies) -> u8 {
  var reader = typing.Reader.new(), line_number = 0
  io.reader_or_stdin(input).each_line(line => {
    line_number += 1
    reader.add_line(line)
  }) catch e {
    return match e {
      typing.Problem(problem) => report_line(exit_bad_input, line_number, problem.message)
      io.Error(reason) => io.report(exit_bad_input, "livetext: {reason}")
    }
  }

  keystrokes = reader.finish()
  io.with_stdout(add => call_file.write(keystrokes, copies, add)) catch e {
    return report_lost_output(e)
  }

  0
}

fn report_line(exit_code: u8, line_number: Int, message: LogLine) -> u8 {
  io.report(exit_code, "livetext: line {line_number}: {message}")
}

fn report_lost_output(error: io.Error) -> u8 {
  io.report(exit_output_lost, "livetext: the output is incomplete: {error}")
}

fn main() -> u8 {
  options = cli.read<Options>("livetext") catch e { return cli.report(e) }
  match options.command {
    :encode(file, settings) => encode(file?.path(), settings.copies)
  }
}
