// The command. It's the only module that reads or prints.
import cli
import io
import system
import ./design { Design }
import ./report
import ./study { Study }

// Steps heat through the plate that FILE describes. With - as FILE, it reads standard input.
data Options { file: cli.FileOrDash }

Options is cli.Cli { file as "FILE" }

table Failure | exit_code: u8 {
  refused     | 1
  unreadable  | 2
  output_lost | 3
}

fn stop(failure: Failure, message: Str) -> u8 {
  io.report(failure.exit_code, "heatplate: {system.unquoted_line(message)}")
}

fn main() -> u8 {
  options = cli.read<Options>("heatplate") catch e { return cli.report(e) }
  bytes = io.reader_or_stdin(options.file.path()).read_all() catch e {
    return stop(:unreadable, "{e}")
  }

  text = bytes.utf8() else return stop(:refused, "the design isn't UTF-8 text")
  design = Design.read(text) catch mistake { return stop(:refused, mistake.describe()) }
  study = Study.run(design) catch too_long {
    return stop(:refused, report.refusal(design, too_long.bound))
  }

  io.with_stdout(add => add(report.of(design, study))) catch e {
    return stop(:output_lost, "the output is incomplete: {e}")
  }

  0
}
