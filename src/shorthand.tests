// Lets a test write a whole file on one line, with a semicolon for each line break.
import ./cue_file
import ./cues { Cue }

pub fn expand(text: Str) -> Text { text.replace(";", "\n") }

pub fn read_list(text: Str) -> List<Cue> { cue_file.parse(expand(text)) }

pub fn write_list(list: [Cue]) -> Text {
  cue_file.write(list).lines().map(line => line.trim()).join("; ")
}
