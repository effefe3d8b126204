// The command: it reads the files, and prints what the other modules make of them.
import cli
import io
import system
import ./cue_file
import ./sheet
import ./syntax { Mistake }

// Expands a tracking cue list into every channel's level in every cue.
data Options {
  cues: cli.File,  // the cue list
}

Options is cli.Cli { cues as "CUES" }

// A mistake in what one of the files says.
data BadFile { name: Text, mistake: Mistake }

fn run(options: Options) {
  list = cue_file.parse(io.read_text(options.cues.path())) catch Mistake(mistake) {
    fail BadFile { name: "{options.cues}", mistake }
  }

  io.with_stdout(add => sheet.write(list, add))
}

// Prints the message on standard error, with any control characters escaped, and returns the code.
fn report_error(exit_code: u8, message: Str) -> u8 {
  io.report(exit_code, "cuesheet: {system.unquoted_line(message)}")
}

fn main() -> u8 {
  options = cli.read<Options>("cuesheet") catch e { return cli.report(e) }
  run(options) catch failure {
    return match failure {
      BadFile(bad) => report_error(1, "{bad.name}:{bad.mistake.line_number}: {bad.mistake.message}")
      io.Error(e) => report_error(2, e.unquoted())
    }
  }

  0
}
