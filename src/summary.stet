// The summary of a revision: what each edit did, and how the cues look different in the end.
import printf
import ./cues { Channel, Cue, Level, Look, number_text }
import ./revision { AppliedEdit, Revision }
import ./syntax

pub fn write<E>(original: [Cue], revised: Revision, add: fn([u8]) fails E) {
  add("# {revised.applied.size.with_noun("edit", "edits")} applied\n")
  for applied in revised.applied { add(describe(applied)) }

  add("\n# What changed\n")
  write_differences(original, revised.list, add)
}

fn describe(applied: AppliedEdit) -> Text {
  line = applied.line
  label = if line.label.is_empty() { "" } else { ": {printf.replace_control_chars(line.label)}" }
  var text = "line {line.number}: {line.words.join(" ")}{label}\n"
  for addition in applied.additions {
    purpose = match addition.purpose {
      :keep_block => "to keep the block's look"
      :restore => "to restore its look"
      :start_after_block => "since a trace stops at a block"
    }

    added = "{addition.channel} @ {addition.level}"
    text.add("  added {added} to cue {number_text(addition.cue)}, {purpose}\n")
  }

  text
}

// Plays the two lists side by side, and compares the cues that have the same number. So edits that
// cancel out leave nothing here.
fn write_differences<E>(before: [Cue], after: [Cue], add: fn([u8]) fails E) {
  channels = Set.of(cues.channels(before) + cues.channels(after)).keys().sorted()
  var old_look: Look = Map(), new_look: Look = Map()
  var old_at: Size = 0, new_at: Size = 0, unchanged = 0

  while old_at < before.size or new_at < after.size {
    if comes_first(before, old_at, after, new_at) {
      add("cue {number_text(before[old_at].number)}: deleted\n")
      cues.play(edit old_look, before, old_at)
      old_at += 1
    } else if comes_first(after, new_at, before, old_at) {
      add("cue {number_text(after[new_at].number)}: inserted\n")
      cues.play(edit new_look, after, new_at)
      new_at += 1
    } else {
      cues.play(edit old_look, before, old_at)
      cues.play(edit new_look, after, new_at)
      number = number_text(after[new_at].number)
      if before[old_at].is_block != after[new_at].is_block {
        add("cue {number}: {if after[new_at].is_block { "now" } else { "no longer" }} a block\n")
      }

      changed = channels.filter(channel => level(old_look, channel) != level(new_look, channel))
      groups = changed.group_by(channel => (level(old_look, channel), level(new_look, channel)))
      for (was, now), group in groups {
        if group is [channel] {
          add("cue {number}: channel {channel} was {was}, now {now}\n")
        } else {
          add("cue {number}: channels {syntax.channels_text(group)} were {was}, now {now}\n")
        }
      }

      if changed.is_empty() { unchanged += 1 }
      old_at += 1
      new_at += 1
    }
  }

  add("{unchanged.with_noun("cue looks", "cues look")} the same as before.\n")
}

// Whether the next cue in `list` has a number that the other list skips.
fn comes_first(list: [Cue], at: Size, other: [Cue], other_at: Size) -> Bool {
  at < list.size and (other_at >= other.size or list[at].number < other[other_at].number)
}

fn level(look: Look, channel: Channel) -> Level { look.get(channel)?.level else 0 }
