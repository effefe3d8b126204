// Helpers for the tests that run the real main on a simulated machine.
import file_details
import io
import server/scenarios { CommandResult, main_host, run_command }
import ../main
import ../shorthand { expand }

pub const show = """
  cue 1: Preset
    1 @ 50
  cue 2
    12 @ full
  cue 2.5 block: Storm
    1 @ off

  """

pub const notes = "cue 1 set 1 @ 70 cue-only\n"

pub const revised =
  "cue 1: Preset\n  1 @ 70\ncue 2\n  1 @ 50\n  12 @ 100\ncue 2.5 block: Storm\n  1 @ 0\n"

// Runs the scene in a folder that has the files `show`, `notes` and `old`.
pub fn with_tool(scene: fn()) {
  with_files([("show", show), ("notes", notes), ("old", "cue 9\n")], scene)
}

// Runs `show notes`, with those two files given in shorthand.
pub fn expect_run(list: Str, edits: Str, expected: CommandResult) {
  with_files([("show", expand(list)), ("notes", expand(edits))], () => {
    expect run_command("show notes") == expected
  })
}

fn with_files(files: [(Str, [u8])], scene: fn()) {
  scenarios.run(main.main, autostart: false, files: files, scene)
}

pub fn mistake(message: Str) -> CommandResult {
  CommandResult { exit_code: 1, stderr: "cuesheet: {message}\n" }
}

// The run was refused because --out leads to one of its inputs, which --force doesn't help.
pub const refused_as_input = CommandResult {
  exit_code: 2,
  stderr: "cuesheet: --out would overwrite an input, so name another file\n",
}

// The run was refused because --out leads to some other file, and there was no --force.
pub fn refused_as_existing(out: Str) -> CommandResult {
  CommandResult {
    exit_code: 2,
    stderr: "cuesheet: {out} is there already, and --force would replace it\n",
  }
}

// Once the links have been made, each of these leads to `new`, which isn't there yet.
pub const new_names: List<Text> = ["new", "to_new", "to_to_new", "folder/up_to_new", "here/to_new"]

pub fn make_links_to_new() {
  main_host().run_function(() => {
    io.make_folders("folder")
    file_details.make_symlink("new", "to_new")
    file_details.make_symlink("to_new", "to_to_new")
    file_details.make_symlink("../new", "folder/up_to_new")
    file_details.make_symlink(".", "here")
  })
}
