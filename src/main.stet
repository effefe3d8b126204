// The command: it reads the files, and prints and saves what the other modules make of them.
import cli
import file_details
import io
import system
import ./cue_file
import ./cues { Cue }
import ./edit_file
import ./revision { Revision }
import ./saving { Inputs }
import ./sheet
import ./summary
import ./syntax { Mistake }

// Expands a tracking cue list into every channel's level in every cue, after applying any edits.
data Options {
  cues: cli.File,    // the cue list
  edits: cli.File?,  // a file of edits, with one on each line
  out: cli.File?,    // save the revised list here, instead of printing it
  force: Bool,       // let --out replace a file that's there already, unless it's an input
} where not force or out is not none, "--force needs --out"

Options is cli.Cli { cues as "CUES", edits as "EDITS", out as "-o --out FILE" }

type BadFile { name: Text, mistake: Mistake }

spec fn are_inputs_accepted(options: Options) -> Bool {
  cue_file.parse returned _ and (options.edits is none or revision.revise returned _)
}

spec fn is_text_of(text: Str, file: cli.File) -> Bool {
  last io.read_text(path) returned contents and path == file.path() and text == contents
}

spec fn is_original(list: [Cue]) -> Bool {
  last cue_file.parse returned original and identical(list, original)
}

spec fn is_final(list: [Cue], options: Options) -> Bool {
  if options.edits is none {
    is_original(list)
  } else {
    last revision.revise returned revised and identical(list, revised.list)
  }
}

spec fn is_no_input(path: Path, options: Options) -> Bool {
  io.is_same_file(path, options.cues.path()) returned false
    and if options.edits is some(file) { io.is_same_file(path, file.path()) returned false }
}

// Reading and editing may take any time, so the check has to come after both.
spec fn is_output(path: Path, options: Options) -> Bool {
  options.out is some(out)
    and path == out.path()
    and is_no_input(path, options)
    and after cue_file.parse returned _ { is_no_input(path, options) }
    and after revision.revise returned _ { is_no_input(path, options) }
}

// Whether --out was found to be a stream, or something else that's no ordinary file, such as a
// pipe. Finding nothing there won't do, since another run may be about to save.
spec fn is_stream_or_special_file(out: cli.File) -> Bool {
  saving.is_stream(out) returned true
    or (last io.stat(path) returned some(stat) and path == out.path() and stat.kind is not :file)
}

fn run(options: Options) {
  claim never uses files except [files.read, io.save_or_print, io.save_new]

  // The only file that's written is the one that --out names, and it was found to be neither input.
  claim before io.save_or_print(target, _) { target is some(path) and is_output(path, options) }
  claim before io.save_new(target, _, _) {
    last file_details.resolve_link(path) returned resolved
      and target == resolved
      and is_output(path, options)
  }

  // Without --force, a save that could replace a file only goes to a stream, a pipe or the like.
  claim before io.save_or_print(_, _) {
    options.force or (options.out is some(out) and is_stream_or_special_file(out))
  }

  // Nothing is saved or printed until both files are accepted.
  claim before io.save_or_print(_, _) { are_inputs_accepted(options) }
  claim before io.save_new(_, _, _) { are_inputs_accepted(options) }
  claim before io.with_stdout(_) { are_inputs_accepted(options) }
  claim never uses Stdout except [io.save_or_print, io.with_stdout]

  // Each parser is given the whole of its own file, and the edits are applied as they were read.
  claim before cue_file.parse(text) { is_text_of(text, options.cues) }
  claim before edit_file.parse(text) { options.edits is some(file) and is_text_of(text, file) }
  claim before revision.revise(list, entries) {
    is_original(list) and last edit_file.parse returned parsed and identical(entries, parsed)
  }

  // The summary is given the list as it was read, and all that the edits reported.
  claim before summary.write(list, outcome, _) {
    is_original(list) and last revision.revise returned revised and identical(outcome, revised)
  }

  // The sheet and the revised list are both made from the list that the edits left.
  claim before sheet.write(list, _) { is_final(list, options) }
  claim before cue_file.write(list) { is_final(list, options) }

  var inputs = Inputs.new(options.cues, options.edits)
  if options.out is some(out) { saving.check_before_reading(out, inputs) }

  original = cue_file.parse(inputs.read(options.cues)) catch Mistake(mistake) {
    fail BadFile { name: "{options.cues}", mistake }
  }

  var revised = Revision { list: original, applied: [] }
  if options.edits is some(file) {
    text = inputs.read(file)
    revised = revision.revise(original, edit_file.parse(text)) catch Mistake(mistake) {
      fail BadFile { name: "{file}", mistake }
    }
  }

  // This comes before the printing, since a reader such as `head` can end the program.
  if options.out is some(out) {
    saving.save(out, cue_file.write(revised.list), inputs, options.force)
  }

  io.with_stdout(add => {
    sheet.write(revised.list, add)
    if options.edits is none { return }

    add("\n")
    summary.write(original, revised, add)
    if options.out is none { add("\n# Revised list\n{cue_file.write(revised.list)}") }
  })
}

// Prints the message on standard error, with any control characters escaped, and returns the code.
fn report_error(exit_code: u8, message: Str) -> u8 {
  io.report(exit_code, "cuesheet: {system.unquoted_line(message)}")
}

fn main() -> u8 {
  claim never uses files except [run]
  claim never uses Stdout except [run, cli.read, cli.report]
  claim before run(given) {
    last cli.read<Options> returned parsed and identical(given, parsed)
  }

  options = cli.read<Options>("cuesheet") catch e { return cli.report(e) }
  run(options) catch failure {
    return match failure {
      BadFile { name, mistake } =>
        report_error(1, "{name}:{mistake.line_number}: {mistake.message}")
      saving.Refusal(:out_is_input) =>
        report_error(2, "--out would overwrite an input, so name another file")
      saving.Refusal(:out_exists(name)) =>
        report_error(2, "{name} is there already, and --force would replace it")
      io.Error(e) => report_error(2, e.unquoted())
    }
  }

  0
}
