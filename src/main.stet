// The command. It's the only module that reads or prints.
import cli
import io
import system
import ./design { Design, Method }
import ./nanos { Interval }
import ./report
import ./study { Study }

// Steps heat through the plate that FILE describes. With - as FILE, it reads standard input.
data Options {
  file: cli.FileOrDash,
  method: Method?,  // use this method in place of the design's
  step: Text?,      // use this step in place of the design's
}

Options is cli.Cli {
  file as "FILE", method as "--method", step as "--step SECONDS"
}

table Failure | exit_code: u8 {
  refused     | 1
  unreadable  | 2
  output_lost | 3
}

fn stop(failure: Failure, message: Str) -> u8 {
  io.report(failure.exit_code, "heatplate: {system.unquoted_line(message)}")
}

fn parse_step(seconds: Str) -> Interval? { Interval.of(try nanos.parse(seconds)) }

fn main() -> u8 {
  options = cli.read<Options>("heatplate") catch e { return cli.report(e) }
  bytes = io.reader_or_stdin(options.file.path()).read_all() catch e {
    return stop(:unreadable, "{e}")
  }

  text = bytes.utf8() else return stop(:refused, "the design isn't UTF-8 text")
  var design = Design.read(text) catch mistake { return stop(:refused, mistake.describe()) }
  if options.method is some(method) { design.method = method }
  if options.step is some(step) {
    design.step = parse_step(step) else return cli.report(
      cli.invalid("heatplate", "--step has to be from 1e-9 to 1e9 seconds, in whole nanoseconds")
    )
  }

  study = Study.run(design) catch too_long {
    return stop(:refused, report.refusal(design, too_long.bound))
  }

  io.with_stdout(add => add(report.of(design, study))) catch e {
    return stop(:output_lost, "the output is incomplete: {e}")
  }

  0
}
