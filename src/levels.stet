// Changing one channel in a run of cues, and keeping that change out of the cues that it mustn't
// reach. A run is given by the positions of its first and last cues, which may be the same.
import ./cues { Channel, Cue, Level, level_in }

pub type Reach = tracking | cue_only
pub type Offset = Int where -100 <= it <= 100 and it != 0
pub type Setting = absolute(Level) | relative(Offset)

// What's done to a channel in a run: it's given a setting, or the run's own levels are removed.
pub type Change = set(Setting) | remove

// What a setting makes of a level that a cue showed.
pub spec fn new_level(setting: Setting, shown: Int) -> Int {
  match setting {
    :absolute(level) => level
    :relative(_) if shown == 0 => 0
    :relative(offset) => max(0, min(shown + offset, 100))
  }
}

// What the cue at `at` should show, if a change to the run reaches it. Where the run's levels are
// removed, the one from the cue before the run shows through.
pub spec fn shown_after(list: [Cue], first: Int, at: Int, channel: Channel, change: Change) -> Int {
  match change {
    :set(setting) => new_level(setting, level_in(list, at, channel))
    :remove => level_in(list, first - 1, channel)
  }
}

// Whether the cue at `at` should record the channel, once the run that it's in has been changed.
pub spec fn records_after(
  list: [Cue],
  first: Int,
  at: Int,
  channel: Channel,
  change: Change,
) -> Bool {
  shown = level_in(list, at, channel)
  0 <= at < list.size
    and change is :set(setting)
    and (list[at].levels.has(channel)
      or (at == first and (setting is :absolute(_) or new_level(setting, shown) != shown)))
}

// Whether a change to the channel in the run is meant to show in the cue at `other`.
pub spec fn reaches(
  list: [Cue],
  first: Int,
  last: Int,
  other: Int,
  channel: Channel,
  reach: Reach,
) -> Bool {
  0 <= first <= last and first <= other < list.size and every between in last + 1..=other {
    reach is :tracking and not list[between].is_block and not list[between].levels.has(channel)
  }
}

// Whether a traced change to the cue at `at` is meant to show in the cue at `other`, which is that
// cue or an earlier one. A channel that's off isn't traced.
pub spec fn reaches_back(list: [Cue], at: Int, other: Int, channel: Channel) -> Bool {
  0 <= other <= at < list.size
    and level_in(list, at, channel) != 0
    and every later in other + 1..=at { not list[later].levels.has(channel) }
    and every between in other..at { not list[between].is_block }
}

// Whether the lists differ in nothing but their recorded levels.
pub spec fn same_headings(a: [Cue], b: [Cue]) -> Bool {
  a.size == b.size and every i in 0..a.size {
    a[i].number == b[i].number and a[i].is_block == b[i].is_block and a[i].label == b[i].label
  }
}

// Makes the change in the run, and stops it where it has to stop. Returns the position of the later
// cue, if any, that was given a level so that it looks as it did.
pub fn change_run(
  edit list: List<Cue>,
  first: Size,
  last: Size,
  channel: Channel,
  change: Change,
  reach: Reach,
) -> Size? {
  require first <= last < list.size

  claim same_headings(old list, list)
  claim every i in first..=last {
    list[i].levels.has(channel) == records_after(old list, first, i, channel, change)
  }

  // The new level shows exactly as far as it's meant to, and all else looks as it did.
  claim every i in 0..list.size {
    every other: Channel {
      level_in(list, i, other)
        == if other == channel and reaches(old list, first, last, i, channel, reach) {
          shown_after(old list, first, i, channel, change)
        } else {
          level_in(old list, i, other)
        }
    }
  }

  // The only other level that's written is one that was needed, in a cue that had none of its own.
  claim every i in 0..list.size {
    every other: Channel {
      (other == channel and (first <= i <= last or result == i))
        or list[i].levels.get(other) == (old list)[i].levels.get(other)
    }
  }

  claim if result is some(held) {
    last < held < list.size
      and not (old list)[held].levels.has(channel)
      and list[held].levels.has(channel)
      and level_in(list, held - 1, channel) != level_in(list, held, channel)
  }

  was = tracked_level(list, last, channel)
  end = end_of_reach(list, last, channel, reach)
  rewrite_run(edit list, first, last, channel, change)

  is_exposed = end < list.size and not list[end].levels.has(channel)
  needs_level = is_exposed and tracked_level(list, last, channel) != was
  if needs_level { list[end].levels[channel] = was }

  // The looks follow from the records, a stretch of the list at a time.
  prove every i in 0..list.size {
    every other: Channel {
      if other != channel or i < first { level_in(list, i, other) == level_in(old list, i, other) }
    }
  }

  prove every i in first..=last {
    level_in(list, i, channel) == shown_after(old list, first, i, channel, change)
  }

  prove every i in last..end { level_in(old list, i, channel) == was }
  prove every i in last..end { level_in(list, i, channel) == level_in(list, last, channel) }

  // The cue where the change stops looks as it did, and so all those after it do too.
  prove if end < list.size {
    level_in(list, end, channel) == level_in(old list, end, channel)
  }

  prove every i in end..list.size { level_in(list, i, channel) == level_in(old list, i, channel) }

  if needs_level { end } else { none }
}

// Changes what the run's own cues record, and protects no later cue.
fn rewrite_run(edit list: List<Cue>, first: Size, last: Size, channel: Channel, change: Change) {
  require first <= last < list.size
  claim is_rewritten(old list, list, first, last + 1, channel, change)
  claim every i in first..=last {
    level_in(list, i, channel) == shown_after(old list, first, i, channel, change)
  }

  for at in first..last + 1 {
    invariant is_rewritten(old list, list, first, at, channel, change)
    invariant level_in(list, first - 1, channel) == level_in(old list, first - 1, channel)

    // The cues that inherit the channel go on inheriting it.
    if at > first and not list[at].levels.has(channel) { continue }

    match change {
      :set(:absolute(level)) => list[at].levels[channel] = level
      :set(:relative(offset)) => {
        // This is the cue's own level or one from before the run, so it hasn't been moved yet.
        shown = tracked_level(list, at, channel)
        level = shifted(shown, offset)
        if level != shown { list[at].levels[channel] = level }
      }
      :remove => list[at].levels.swap_remove(channel)
    }
  }
}

// Whether the cues from `first` up to `end` record what they should, and nothing else has changed.
spec fn is_rewritten(
  before: [Cue],
  after: [Cue],
  first: Int,
  end: Int,
  channel: Channel,
  change: Change,
) -> Bool {
  same_headings(before, after) and every i in 0..before.size {
    every other: Channel {
      if other == channel and first <= i < end {
        after[i].levels.has(channel) == records_after(before, first, i, channel, change)
          and if after[i].levels.get(channel) is some(level) {
            level == shown_after(before, first, i, channel, change)
          }
      } else {
        after[i].levels.get(other) == before[i].levels.get(other)
      }
    }
  }
}

// A channel that's off stays off, so that a blackout stays black.
fn shifted(level: Level, offset: Offset) -> Level {
  if level == 0 { 0 } else { (level + offset).clamp(0, 100) }
}

pub fn tracked_level(list: [Cue], at: Size, channel: Channel) -> Level {
  require at < list.size
  claim result == level_in(list, at, channel)

  for i in reverse 0..at + 1 {
    if list[i].levels.get(channel) is some(level) { return level }
  }

  0
}

// Returns the position of the cue where a traced change to the cue at `at` starts. That's the
// channel's source, unless a block is in the way or the channel is off. Returns none if the source
// has the level already.
pub fn start_of_trace(list: [Cue], at: Size, channel: Channel, setting: Setting) -> Size? {
  require at < list.size
  claim (result is none)
    == (level_in(list, at, channel) != 0
      and new_level(setting, level_in(list, at, channel)) == level_in(list, at, channel))
  claim if result is some(first) {
    if level_in(list, at, channel) == 0 {
      first == at
    } else {
      reaches_back(list, at, first, channel)
        and (list[first].levels.has(channel) or (first > 0 and list[first - 1].is_block))
    }
  }

  shown = tracked_level(list, at, channel)
  if shown == 0 { return at }

  level = match setting {
    :absolute(given) => given
    :relative(offset) => shifted(shown, offset)
  }

  if level == shown { return none }

  var first = at
  while first > 0 and not list[first].levels.has(channel) and not list[first - 1].is_block {
    invariant reaches_back(list, at, first, channel)

    first -= 1
  }

  first
}

// Returns the position of the first later cue that a change stops at, or else the list's size.
fn end_of_reach(list: [Cue], at: Size, channel: Channel, reach: Reach) -> Size {
  require at < list.size
  claim at < result <= list.size
  claim every i in 0..list.size {
    reaches(list, at, at, i, channel, reach) == (at <= i < result)
  }

  for next in at + 1..list.size {
    if reach is :cue_only or list[next].is_block or list[next].levels.has(channel) { return next }
  }

  list.size
}
