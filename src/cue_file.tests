import ./cues { Channel, CueNumber, Level }
import ./syntax { Mistake }

test "a list may have comments, blank lines, labels and Windows line endings" {
  text = "\u{feff}# Act 1: dawn\r\ncue 0: Song #2: reprise \r\n\r\n\t9@full # key: warm\r\n"
    + " 2 @ off\r\ncue 02.50 block # storm"
  expect parse(text) == [
    Cue { number: 0, label: "Song #2: reprise", levels: Map.of_pairs([(9, 100), (2, 0)]) },
    Cue { number: 2.5, is_block: true },
  ]
  expect write(parse(text)) == "cue 0: Song #2: reprise\n  2 @ 0\n  9 @ 100\ncue 2.5 block\n"
}

expect parse("").is_empty()

fn mistake_in(text: Str) -> Text {
  _ = parse(text) catch e { return "{e.line_number}: {e.message}" }
  "no mistake"
}

expect mistake_in("1 @ 5") == "1: this level comes before the first cue"
expect mistake_in("cue 2\n\ncue 2.0") == "3: cue numbers have to rise, but 2 follows 2"
expect mistake_in("cue 1.5\ncue 1.10") == "2: cue numbers have to rise, but 1.1 follows 1.5"
expect mistake_in("cue 1\n1 @ 5\n01 @ 6") == "3: cue 1 already has a level for channel 1"
expect mistake_in("cue 1\n1 @ 5: x") == "2: only a line that starts a new cue can have a label"
expect mistake_in("cue 1: a\r1 @ 5\r") == "1: the line has a control character"
expect mistake_in("cue 1: \u{9b}2J") == "1: the line has a control character"

test "every control character but a tab is refused" {
  code = each(0..=160)
  character = Char.of(u32(code)) else panic("these are all characters")
  is_allowed = code is 9 | 10 | 32..=126 | 160  // 10 just ends the line.
  expect mistake_in("cue 1: a{character}# b")
    == if is_allowed { "no mistake" } else { "1: the line has a control character" }
}

test "all that follows a colon is the label" {
  label = "Act two {each("block", "cue-only")}"
  expect parse("cue 4: {label}") == [Cue { number: 4, label, is_block: false, levels: Map() }]
}

test "a misspelled block isn't taken for a label" {
  expect mistake_in(each("cue 1 blok", "cue", "1 @", ": label"))
    == "1: expected 'cue NUMBER [block] [: LABEL]' or 'CHANNEL @ LEVEL'"
}

test "a bad cue number is refused" {
  word = each("-1", "+1", "1e2", "1.0001", "1.2.3", "1-2", ".", "A", "99999999999999999999")
  expect mistake_in("cue {word}")
    == "1: expected a cue number such as 2 or 2.125, but found '{word}'"
}

test "a bad channel is refused" {
  word = each(
    "0",
    "-1",
    "1.5",
    "99999999999999999999",
    "0-4",
    "1-",
    "1--4",
    "1-2-3",
    "1,",
    ",1",
    "1,,2",
    "1,+2",
  )
  expect mistake_in("cue 1\n{word} @ 5")
    == "2: expected a channel number from 1 up, but found '{word}'"
}

test "a line may give its level to a list of channels, which is written one to a line" {
  expect write(parse("cue 1\n20,1-3,7-7 @ 50\n4,5@off"))
    == "cue 1\n  1 @ 50\n  2 @ 50\n  3 @ 50\n  4 @ 0\n  5 @ 0\n  7 @ 50\n  20 @ 50\n"
}

expect mistake_in("cue 1\n1-4 @ 5\n9,3 @ 5") == "3: cue 1 already has a level for channel 3"
expect mistake_in("cue 1\n4-3 @ 5") == "2: a range of channels can't fall, but 4-3 does"
expect mistake_in("cue 1\n3,9,1-4 @ 5") == "2: channel 3 is named twice"

test "a list of channels has no spaces" {
  expect mistake_in("cue 1\n{each("1, 2", "1 ,2", "1 - 2", "1 2")} @ 5")
    == "2: expected 'cue NUMBER [block] [: LABEL]' or 'CHANNEL @ LEVEL'"
}

test "a list may have 10,000 channels, and a cue more than that" {
  list = parse("cue 1\n{each("1-10000", "20000,1-9999", "1-9999,20000")} @ 5\n30000 @ 6")
  expect list[0].levels.size == 10_001
}

test "a list of over 10,000 channels is refused" {
  word = each("1-10001", "20000,1-10000", "1-10000,20000", "1-9223372036854775807")
  expect mistake_in("cue 1\n{word} @ 5") == "2: a list can't have over 10,000 channels"
}

expect parse("cue 1\n9223372036854775806-9223372036854775807 @ 5")[0].levels.size == 2

test "a bad level is refused" {
  word = each("101", "-1", "+10", "5.5", "half")
  expect mistake_in("cue 1\n1 @ {word}")
    == "2: expected a level from 0 to 100, 'full' or 'off', but found '{word}'"
}

table Label | text: Str {
  empty     | ""
  keyword   | "block"
  symbols   | "#2: café @ 8"
}

test "a written list reads back the same" (
  drawn: List<(CueNumber, Label, Bool, List<(Channel, Level)>)>,
) {
  var list = drawn.map(((number, label, is_block, levels)) => {
    Cue { number, label: label.text, is_block, levels: Map.of_pairs(levels) }
  })

  list.sort_by(cue => cue.number)
  list.dedup_by(cue => cue.number)
  expect parse(write(list)) == list
}

test "a damaged list is refused, or is one that reads back the same" (position: u8, byte: u8) {
  var bytes = copy "# a\ncue 1: x\n 1 @ 50\n 2-4,7@full\ncue 2.5 block\n 1 @ off # b\n".bytes
  bytes[Int(position) % bytes.size] = byte
  list = parse(bytes.utf8_lossy()) catch Mistake(_) { return }
  expect parse(write(list)) == list
}
