// Compares the whole command with a plain model, which shares no code with it. The model works the
// other way round: it stores each cue's full look, edits the looks as the spec says, and only then
// records whichever levels those looks need.
import server/scenarios { CommandResult, read_file, run_command }
import ./main

// These ranges are small, so that edits often meet each other.
type Number = Int where 0 <= it <= 5
type Brightness = Int where 0 <= it <= 3
type Nudge = Int where 0 <= it <= 3

// Each of those is a position in one of these. The entries differ in width, and sort wrongly
// as text.
const cue_names: List<Text> = ["0", "0.005", "1.25", "1.3", "9", "10"]
const channel_names: List<Text> = ["9", "10", "11"]
const percents: List<Int> = [0, 5, 95, 100]
const nudges: List<Int> = [5, -5, 90, -100]

// `suffix` is how the label ends a line.
table Label | suffix: Str {
  empty     | ""
  plain     | ": Storm"
  symbols   | ": Song #2: café @ 8"
}

// `text` is how an edit names the channels, and `members` has their positions.
table Lights | text: Str | members: List<Int> {
  low        | "9"       | [0]
  middle     | "10-10"   | [1]
  high       | "11"      | [2]
  lower      | "9-10"    | [0, 1]
  outer      | "11,9"    | [0, 2]
  upper      | "10,11"   | [1, 2]
  all_three  | "11,9-10" | [0, 1, 2]
}

type Step =
  | set(Lights, Brightness)
  | nudge(Lights, Nudge)
  | traced_set(Lights, Brightness)
  | traced_nudge(Lights, Nudge)
  | clear(Lights)
  | insert(Label)
  | delete
  | block
  | unblock

data Note { cue: Number, other_end: Number?, step: Step, is_cue_only: Bool }
data Drawn { label: Label, is_block: Bool, levels: [Brightness?; 3] }
data Row { number: Int, label: Label, is_block: Bool, look: [Int; 3], is_own: [Bool; 3] }

fn lights_phrase(lights: [Int]) -> Text {
  match lights {
    [light] => "channel {channel_names[light]}"
    [0, 1] => "channels 9-10"
    [0, 2] => "channels 9,11"
    [1, 2] => "channels 10-11"
    else => "channels 9-11"
  }
}

fn look_before(rows: [Row], at: Int) -> [Int; 3] {
  if at == 0 { [0, 0, 0] } else { rows[at - 1].look }
}

// Shows the level of the cue at `at` in the later cues that it should reach.
fn carry(edit rows: List<Row>, at: Int, light: Int, is_cue_only: Bool) {
  for later in at + 1..rows.size {
    if is_cue_only or rows[later].is_block or rows[later].is_own[light] { return }
    rows[later].look[light] = rows[at].look[light]
  }
}

// Returns the numbers of the first and last cues that the note names.
fn ends(note: Note) -> (Int, Int) {
  if note.step is :insert(_) | :block | :unblock | :traced_set(_, _) | :traced_nudge(_, _) {
    return (note.cue, note.cue)
  }

  other = note.other_end else note.cue
  (min(note.cue, other), max(note.cue, other))
}

// Gives the cue at `at` a new level, and with it the cues back to the one where that was set. But
// no earlier block changes, and the level doesn't get past one.
fn trace_back(edit rows: List<Row>, at: Int, light: Int, level: Int) {
  source = rows[..at + 1].find_last_where(row => row.is_own[light]) else panic("it's lit")
  after_blocks = rows[..at].find_last_where(row => row.is_block).map(block => block + 1) else 0
  for earlier in max(source, after_blocks)..=at { rows[earlier].look[light] = level }
  carry(edit rows, at, light, false)
}

// Returns the summary's lines for the levels that it adds, after an edit to the cue `named`.
fn record_needed_levels(edit rows: List<Row>, named: Int) -> Text {
  var text = ""
  for light in 0..3 {
    for at in 0..rows.size {
      row = rows[at]
      if row.is_own[light] or row.look[light] == look_before(rows, at)[light] { continue }
      rows[at].is_own[light] = true
      purpose = if row.number <= named {
        "since a trace stops at a block"
      } else if row.is_block {
        "to keep the block's look"
      } else {
        "to restore its look"
      }

      added = "{channel_names[light]} @ {row.look[light]}"
      text.add("  added {added} to cue {cue_names[row.number]}, {purpose}\n")
    }
  }

  text
}

fn nudge_text(nudge: Nudge) -> Text { "{if nudges[nudge] > 0 { "+" } else { "" }}{nudges[nudge]}" }

// Returns the note's line in a file of edits.
fn note_text(note: Note) -> Text {
  suffix = if note.is_cue_only { " cue-only" } else { "" }
  words = match note.step {
    :set(lights, level) => "set {lights.text} @ {percents[level]}{suffix}"
    :nudge(lights, nudge) => "set {lights.text} @ {nudge_text(nudge)}{suffix}"
    :traced_set(lights, level) => "set {lights.text} @ {percents[level]} trace"
    :traced_nudge(lights, nudge) => "set {lights.text} @ {nudge_text(nudge)} trace"
    :clear(lights) => "clear {lights.text}{suffix}"
    :insert(label) => "insert{label.suffix}"
    :delete => "delete{suffix}"
    :block => "block"
    :unblock => "unblock"
  }

  (first, last) = ends(note)
  "cue {cue_names[first]}{if last > first { "-{cue_names[last]}" } else { "" }} {words}\n"
}

// Returns why the note doesn't apply to these cues, or none if it does.
fn refusal(rows: [Row], note: Note) -> Text? {
  (first, last) = ends(note)
  named = rows.filter(row => first <= row.number <= last)
  if note.step is :insert(_) {
    return if named.is_empty() { none } else { "there is already a cue {cue_names[first]}" }
  }

  for number in [first, last] {
    if not named.any(row => row.number == number) { return "there is no cue {cue_names[number]}" }
  }

  :clear(lights) = note.step else return none
  if named.any(row => lights.members.any(light => row.is_own[light])) { return none }
  subject = if first == last {
    "cue {cue_names[first]} has no"
  } else {
    "no cue from {cue_names[first]} to {cue_names[last]} has a"
  }

  "{subject} level of its own for {lights_phrase(lights.members)}"
}

fn take_note(edit rows: List<Row>, note: Note) {
  (first, last) = ends(note)
  start = rows.count(row => row.number < first)
  end = rows.count(row => row.number <= last)
  inherited = look_before(rows, start)
  match note.step {
    :set(lights, level) => for light in lights.members {
      for at in start..end { rows[at].look[light] = percents[level] }
      rows[start].is_own[light] = true
      carry(edit rows, end - 1, light, note.is_cue_only)
    }
    :nudge(lights, nudge) => for light in lights.members {
      was = rows[start].look[light]
      for at in start..end {
        level = rows[at].look[light]
        if level > 0 {
          rows[at].look[light] = min(max(level + nudges[nudge], 0), 100)
        }
      }

      if rows[start].look[light] != was { rows[start].is_own[light] = true }
      carry(edit rows, end - 1, light, note.is_cue_only)
    }
    :traced_set(lights, level) => for light in lights.members {
      if rows[start].look[light] > 0 {
        trace_back(edit rows, start, light, percents[level])
      } else {
        rows[start].look[light] = percents[level]
        rows[start].is_own[light] = true
        carry(edit rows, start, light, false)
      }
    }
    :traced_nudge(lights, nudge) => for light in lights.members {
      was = rows[start].look[light]
      if was > 0 {
        trace_back(edit rows, start, light, min(max(was + nudges[nudge], 0), 100))
      }
    }
    :clear(lights) => for light in lights.members {
      for at in start..end {
        rows[at].look[light] = inherited[light]
        rows[at].is_own[light] = false
      }

      carry(edit rows, end - 1, light, note.is_cue_only)
    }
    :insert(label) => {
      row = Row { number: first, label, is_block: false, look: inherited, is_own: [false; 3] }
      rows.insert(start, row)
    }
    :delete => {
      rows[end - 1].look = inherited
      for light in 0..3 { carry(edit rows, end - 1, light, note.is_cue_only) }
      rows.retain(row => row.number < first or row.number > last)
    }
    :block | :unblock => rows[start].is_block = note.step is :block
  }
}

fn heading(row: Row) -> Text {
  "cue {cue_names[row.number]}{if row.is_block { " block" } else { "" }}{row.label.suffix}\n"
}

fn list_text(rows: [Row]) -> Text {
  var text = ""
  for row in rows {
    text.add(heading(row))
    for light in 0..3 {
      if row.is_own[light] { text.add("  {channel_names[light]} @ {row.look[light]}\n") }
    }
  }

  text
}

fn sheet_text(rows: [Row]) -> Text {
  if rows.is_empty() { return "There are no cues.\n" }

  var pages = List<Text>()
  for at, row in rows {
    var page = "{heading(row)}  channel  level  from\n"
    for light in 0..3 {
      if not rows.any(other => other.is_own[light]) { continue }
      source = match rows[..at + 1].last_where(other => other.is_own[light]) {
        none => "never set"
        some(other) =>
          "cue {cue_names[other.number]}{if row.is_own[light] { " (here)" } else { "" }}"
      }

      (channel, level) = (channel_names[light], "{row.look[light]}")
      page.add("{channel.pad_start(9)}{level.pad_start(7)}  {source}\n")
    }

    pages.push(page)
  }

  pages.join("\n")
}

fn changes_text(before: [Row], after: [Row]) -> Text {
  var text = "", same = 0
  for number in 0..=5 {
    old_row = before.first_where(row => row.number == number)
    new_row = after.first_where(row => row.number == number)
    match (old_row, new_row) {
      (none, none) => {}
      (some(_), none) => text.add("cue {cue_names[number]}: deleted\n")
      (none, some(_)) => text.add("cue {cue_names[number]}: inserted\n")
      (some(was), some(now)) => {
        if now.is_block and not was.is_block { text.add("cue {cue_names[number]}: now a block\n") }
        if was.is_block and not now.is_block {
          text.add("cue {cue_names[number]}: no longer a block\n")
        }

        if was.look == now.look { same += 1 }
        for light in 0..3 {
          if was.look[light] == now.look[light] { continue }
          alike = [0, 1, 2].filter(other => {
            was.look[other] == was.look[light] and now.look[other] == now.look[light]
          })

          if alike[0] != light { continue }
          subject = "{lights_phrase(alike)} {if alike.size == 1 { "was" } else { "were" }}"
          levels = "{was.look[light]}, now {now.look[light]}"
          text.add("cue {cue_names[number]}: {subject} {levels}\n")
        }
      }
    }
  }

  text + "{same} {if same == 1 { "cue looks" } else { "cues look" }} the same as before.\n"
}

test "the sheet, the revised list, the summary and a refusal match the model" (
  drawn: [Drawn; 4],
  notes: List<Note>,
) with scenarios {
  var original = List<Row>()
  for at, cue in drawn {
    var look = look_before(original, at), is_own = [false; 3]
    for light in 0..3 {
      level = cue.levels[light] else continue
      look[light] = percents[level]
      is_own[light] = true
    }

    original.push(Row { number: at + 1, label: cue.label, is_block: cue.is_block, look, is_own })
  }

  var rows = copy original, edits = "", count = 0, applied = ""
  var bad_edits = "", complaint = ""
  for note in notes {
    line = note_text(note)

    // The last note that doesn't apply ends a second file, after the good ones before it.
    if refusal(rows, note) is some(message) {
      bad_edits = edits + line
      complaint = "cuesheet: bad:{count + 1}: {message}\n"
      continue
    }

    take_note(edit rows, note)
    count += 1
    edits.add(line)
    applied.add("line {count}: {line}{record_needed_levels(edit rows, note.cue)}")
  }

  summary = "# {count} {if count == 1 { "edit" } else { "edits" }} applied\n{applied}"
    + "\n# What changed\n{changes_text(original, rows)}"

  list = list_text(original)
  scenarios.run(
    main.main,
    autostart: false,
    files: [("list", list), ("edits", edits), ("bad", bad_edits)],
    () => {
      if not bad_edits.is_empty() {
        expect run_command("list bad --out new")
          == CommandResult { exit_code: 1, stderr: complaint }
        expect read_file("new") is none
      }

      expect run_command("list edits --out new")
        == CommandResult { stdout: "{sheet_text(rows)}\n{summary}" }
      expect read_file("new") == list_text(rows)
      expect run_command("new") == CommandResult { stdout: sheet_text(rows) }
    },
  )
}
