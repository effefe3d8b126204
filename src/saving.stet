// Saves the revised list to --out without losing a file. The folder may change at any time during a
// run, so these checks guard --out, in this order:
//
// 1. Before anything is read, it mustn't lead to either input. That's most likely a slip on the
//    command line, so it's reported before any mistake in the files.
// 2. Once the edits have been applied, it still mustn't. Reading and editing may take any time, and
//    a new link or a rename may have made it lead to one.
// 3. Then, unless there's --force, it mustn't be an ordinary file that's there already.
// 4. As the list is written, the folder may have changed again. So a save that can replace a file
//    repeats check 2, and a save to a free name fails if that's been taken.
//
// `check_before_reading` makes the first check, and `save` makes the rest.
import cli
import file_details
import io

pub type Refusal = out_is_input | out_exists(name: Text)

// An input is a file that has been read, or whichever one has an input's name now.
pub type Inputs { cues: cli.File, edits: cli.File?, opened: List<io.File> }

pub fn Inputs.new(take cues: cli.File, take edits: cli.File?) -> Inputs {
  Inputs { cues, edits, opened: [] }
}

// An ordinary file is kept open, so that it's still known if it loses its name. Were it closed and
// removed, a new file could be given its identity.
pub fn Inputs.read(edit self, file: cli.File) -> Text {
  if io.stat(file.path())?.kind == :file { @opened.push(io.open(file.path())) }
  io.read_text(file.path())
}

pub fn check_before_reading(out: cli.File, inputs: Inputs) {
  if inputs.has_name_for(out.path()) { fail Refusal.out_is_input }  // Check 1
}

pub fn save(out: cli.File, text: Str, inputs: Inputs, force: Bool) {
  refuse_input(out, inputs)  // Check 2

  if not force and not is_stream(out) {
    stat = io.stat(out.path()) else return save_new(out, text)  // Check 4, for a free name
    if stat.kind is :file { fail Refusal.out_exists("{out}") }  // Check 3
  }

  io.save_or_print(out.path(), add => {
    // By now the save has followed any links, so one that's made later can't redirect it.
    refuse_input(out, inputs)  // Check 4
    add(text)
  })
}

// Another program may still take the name first. A link counts as taken, so this saves to the name
// that it leads to.
fn save_new(out: cli.File, text: Str) {
  io.save_new(file_details.resolve_link(out.path()), text) catch io.Error { reason: :exists, .. } {
    fail Refusal.out_exists("{out}")
  }
}

fn refuse_input(out: cli.File, inputs: Inputs) {
  if inputs.has_name_for(out.path()) or inputs.has_read(out.path()) { fail Refusal.out_is_input }
}

// Whether the path leads to the same file as an input's name does now.
fn Inputs.has_name_for(self, path: Path) -> Bool {
  io.is_same_file(path, @cues.path())
    or (@edits is some(edits) and io.is_same_file(path, edits.path()))
}

// Whether the path leads to a file that has been read, whatever it's called now.
fn Inputs.has_read(self, path: Path) -> Bool {
  io.stat(path) is some(stat) and @opened.any(file => file.stat().is_same_file(stat))
}

// /dev/stdout and its like look like ordinary files once the shell has sent them to one. But a save
// writes to the stream, and replaces nothing.
fn is_stream(out: cli.File) -> Bool {
  if is_stream_name(out.text()) { return true }

  is_link = io.stat_no_follow(out.path()) is some(stat) and stat.kind is :link
  is_link and is_stream_name(file_details.link_target(out.path()))
}

fn is_stream_name(name: [u8]) -> Bool {
  descriptor = name.strip_prefix("/dev/fd/") else name.strip_prefix("/proc/self/fd/")
  name is "/dev/stdout" | "/dev/stderr" or descriptor?.parse_digits(10) is not none
}
