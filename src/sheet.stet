// The expanded sheet: every channel's level in every cue, and where that level came from.
import printf
import ./cue_file
import ./cues { Cue, Look, is_look, number_text }

// Passes the sheet to `add` a cue at a time, since it can be far larger than the list.
pub fn write<E>(list: [Cue], add: fn([u8]) fails E) {
  if list.is_empty() { add("There are no cues.\n") }

  channels = cues.channels(list)
  var look: Look = Map()
  for at in 0..list.size {
    cues.play(edit look, list, at)
    if at > 0 { add("\n") }
    add(page(list, at, look, channels))
  }
}

fn page(list: [Cue], at: Size, look: Look, channels: [cues.Channel]) -> Text {
  require at < list.size
  proved require is_look(look, list, at)

  var text = "{printf.replace_control_chars(cue_file.heading(list[at]))}\n"
  text.add(row("channel", "level", "from"))
  for channel in channels {
    text.add(match look.get(channel) {
      none => row("{channel}", "0", "never set")
      some(tracked) => {
        here = if tracked.source == at { " (here)" } else { "" }
        row("{channel}", "{tracked.level}", "cue {number_text(list[tracked.source].number)}{here}")
      }
    })
  }

  text
}

fn row(channel: Str, level: Str, source: Str) -> Text {
  "  {channel.pad_start(7)}  {level.pad_start(5)}  {source}\n"
}
