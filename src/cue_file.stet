// Reads and writes a cue list:
//
//     cue 1: Preset
//       1 @ 50
//     cue 2.5 block: Storm
//       2,5-8 @ full
import ./cues { Cue, in_order, number_text }
import ./syntax { Line }

pub fn parse(text: Str) -> List<Cue> {
  claim if succeeds { in_order(result) }

  var list = List<Cue>()
  for line in syntax.read_lines(text) {
    match line.words {
      ["cue", number] => add_cue(edit list, line, number, false)
      ["cue", number, "block"] => add_cue(edit list, line, number, true)
      [channels, "@", level] => add_levels(edit list, line, channels, level)
      else => fail line.mistake("expected 'cue NUMBER [block] [: LABEL]' or 'CHANNEL @ LEVEL'")
    }
  }

  list
}

fn add_cue(edit list: List<Cue>, line: Line, number_word: Str, is_block: Bool) {
  claim if in_order(old list) { in_order(list) }

  number = line.cue_number(number_word)
  if list.last() is some(last) and number <= last.number {
    fail line.mistake(
      "cue numbers have to rise, but {number_text(number)} follows {number_text(last.number)}"
    )
  }

  list.push(Cue { number, label: line.label, is_block })
}

fn add_levels(edit list: List<Cue>, line: Line, channels_word: Str, level_word: Str) {
  claim if in_order(old list) { in_order(list) }

  line.refuse_label()
  channels = line.channels(channels_word)
  level = line.level(level_word)
  if list.is_empty() { fail line.mistake("this level comes before the first cue") }

  edit cue = list[list.size - 1]
  for channel in channels {
    if cue.levels.has(channel) {
      fail line.mistake("cue {number_text(cue.number)} already has a level for channel {channel}")
    }

    cue.levels[channel] = level
  }
}

// Returns the line that starts a cue.
pub fn heading(cue: Cue) -> Text {
  block = if cue.is_block { " block" } else { "" }
  label = if cue.label.is_empty() { "" } else { ": {cue.label}" }
  "cue {number_text(cue.number)}{block}{label}"
}

pub fn write(list: [Cue]) -> Text {
  var text = ""
  for cue in list {
    text.add("{heading(cue)}\n")
    for channel in cue.levels.keys().sorted() { text.add("  {channel} @ {cue.levels[channel]}\n") }
  }

  text
}
