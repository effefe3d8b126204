// What cue lists and files of edits have in common: their lines, their numbers and their mistakes.
import ./cues { Channel, Channels, CueNumber, Level, Thousandths }

const max_listed_channels = 10_000

pub data Mistake { line_number: Int, message: Text }

// A line without its comment. The label is whatever follows a colon, and is empty if there's none.
pub data Line { number: Int, words: List<Text>, label: Text }

// Returns the lines that aren't blank or just a comment.
pub fn read_lines(text: Str) -> List<Line> {
  var lines = List<Line>()
  for index, raw in text.lines() {
    number = index + 1

    for character in raw.chars {
      if objection(character) is some(message) { fail Mistake { line_number: number, message } }
    }

    (content, _) = raw.cut('#')
    if content.is_blank() { continue }

    // A label runs to the end of its line, so that it can be "Song #2".
    (head, label) = if content.has(':') { raw.cut(':') } else { (content, none) }
    words = head.replace("@", " @ ").words().map(word => copy word)
    lines.push(Line { number, words, label: (label else "").trim() })
  }

  lines
}

// Returns why a line can't have this character, or none if it can. Where a line ends in anything
// but LF or CR LF, a comment or a label would swallow the next. And labels are printed in the
// revised list as they are, so they mustn't act on a terminal.
fn objection(character: Char) -> Text? {
  match character {
    '\t' => none
    '\u{0}'..='\u{1f}' | '\u{7f}'..='\u{9f}' => "the line has a control character"
    '\u{2028}' | '\u{2029}' =>
      "the line has a Unicode line or paragraph separator, so retype that line break"
    else => none
  }
}

pub fn Line.mistake(self, message: Str) -> Mistake { Mistake { line_number: @number, message } }

pub fn Line.cue_number(self, word: Str) -> CueNumber {
  read_cue_number(word) else fail @bad_cue_number(word)
}

// Reads a run of cues, such as 2-4.5, and returns its first and last. A lone cue is both.
pub fn Line.cue_run(self, word: Str) -> (CueNumber, CueNumber) {
  (first_word, last_word) = word.cut('-')
  first = read_cue_number(first_word) else fail @bad_cue_number(word)
  last = read_cue_number(last_word else first_word) else fail @bad_cue_number(word)
  if last < first {
    fail @mistake("a run of cues can't go backward, but {word} does")
  }

  (first, last)
}

fn read_cue_number(word: Str) -> CueNumber? {
  // Thousandths.read alone would also take a sign or an exponent.
  is_plain = word.bytes.all(byte => byte.is_digit() or byte == '.')
  if is_plain and Thousandths.read(word) is some(number) and number >= 0 { return number }
  none
}

fn Line.bad_cue_number(self, word: Str) -> Mistake {
  @mistake("expected a cue number such as 2 or 2.125, but found '{word}'")
}

// Reads a list of channels and ranges, such as 20,1-12.
pub fn Line.channels(self, word: Str) -> Channels {
  var channels = List<Channel>()
  for part in word.split(',') {
    (low_word, high_word) = part.cut('-')
    (some(low), some(high)) = (read_channel(low_word), read_channel(high_word else low_word))
      else fail @mistake("expected a channel number from 1 up, but found '{word}'")

    if high < low {
      fail @mistake("a range of channels can't fall, but {part} does")
    }

    // This comes before the range is expanded, since it may be too long to hold.
    if high - low >= max_listed_channels - channels.size {
      fail @mistake("a list can't have over {max_listed_channels.with_commas()} channels")
    }

    for channel in low..=high { channels.push(channel) }
  }

  channels.sort()
  for i in 1..channels.size {
    if channels[i - 1] == channels[i] { fail @mistake("channel {channels[i]} is named twice") }
  }

  channels
}

fn read_channel(word: Str) -> Channel? { Channel.of(try word.parse_digits(10)) }

// Writes rising channels as a list, in which neighbors become a range, as in 1-4,7-8,20.
pub fn channels_text(channels: [Channel]) -> Text {
  var text = ""
  for at, channel in channels {
    follows_neighbor = at > 0 and channels[at - 1] == channel - 1
    precedes_neighbor = at + 1 < channels.size and channels[at + 1] - 1 == channel
    if not follows_neighbor {
      text.add(if at == 0 { "{channel}" } else { ",{channel}" })
    } else if not precedes_neighbor {
      text.add("-{channel}")
    }
  }

  text
}

pub fn Line.level(self, word: Str) -> Level {
  if word == "full" { return 100 }
  if word == "off" { return 0 }
  if word.parse_digits(10) is some(number) and Level.of(number) is some(level) { return level }
  fail @mistake("expected a level from 0 to 100, 'full' or 'off', but found '{word}'")
}

pub fn Line.refuse_label(self) {
  if not @label.is_empty() {
    fail @mistake("only a line that starts a new cue can have a label")
  }
}
