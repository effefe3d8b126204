// Changing one channel in a run of cues, and keeping that change out of the cues that it mustn't
// reach. A run is given by the positions of its first and last cues, which may be the same.
import ./cues { Channel, Cue, Level, level_in }

pub type Reach = tracking | cue_only

// Whether a change to the channel in the run is meant to show in the cue at `other`.
pub spec fn reaches(
  list: [Cue],
  first: Int,
  last: Int,
  other: Int,
  channel: Channel,
  reach: Reach,
) -> Bool {
  0 <= first <= last and first <= other < list.size and every between in last + 1..=other {
    reach is :tracking and not list[between].is_block and not list[between].levels.has(channel)
  }
}

// Whether the lists differ in nothing but their recorded levels.
pub spec fn same_headings(a: [Cue], b: [Cue]) -> Bool {
  a.size == b.size and every i in 0..a.size {
    a[i].number == b[i].number and a[i].is_block == b[i].is_block and a[i].label == b[i].label
  }
}

// Makes the run show a level, or with none, removes the levels that it records. Returns the
// position of the later cue, if any, that was given a level so that it looks as it did.
pub fn change(
  edit list: List<Cue>,
  first: Size,
  last: Size,
  channel: Channel,
  level: Level?,
  reach: Reach,
) -> Size? {
  require first <= last < list.size

  claim same_headings(old list, list)
  claim every i in first..=last {
    list[i].levels.get(channel) == recorded_after(old list, first, i, channel, level)
  }

  // The new level shows exactly as far as it's meant to, and all else looks as it did.
  claim every i in 0..list.size {
    every other: Channel {
      level_in(list, i, other)
        == if other == channel and reaches(old list, first, last, i, channel, reach) {
          level else level_in(old list, first - 1, channel)
        } else {
          level_in(old list, i, other)
        }
    }
  }

  // The only other level that's written is one that was needed, in a cue that had none of its own.
  claim every i in 0..list.size {
    every other: Channel {
      (other == channel and (first <= i <= last or result == i))
        or list[i].levels.get(other) == (old list)[i].levels.get(other)
    }
  }

  claim if result is some(held) {
    last < held < list.size
      and not (old list)[held].levels.has(channel)
      and list[held].levels.has(channel)
      and level_in(list, held - 1, channel) != level_in(list, held, channel)
  }

  was = tracked_level(list, last, channel)
  end = end_of_reach(list, last, channel, reach)
  for at in first..last + 1 {
    // The cues that inherit the channel go on inheriting it.
    if at > first and not list[at].levels.has(channel) { continue }

    if level is some(new) {
      list[at].levels[channel] = new
    } else {
      list[at].levels.swap_remove(channel)
    }
  }

  is_exposed = end < list.size and not list[end].levels.has(channel)
  needs_level = is_exposed and tracked_level(list, last, channel) != was
  if needs_level { list[end].levels[channel] = was }
  if needs_level { end } else { none }
}

// What the cue at `at` should record for the channel, once the run that it's in has been changed.
pub spec fn recorded_after(
  list: [Cue],
  first: Int,
  at: Int,
  channel: Channel,
  level: Level?,
) -> Level? {
  if 0 <= at < list.size and (at == first or list[at].levels.has(channel)) { level } else { none }
}

fn tracked_level(list: [Cue], at: Size, channel: Channel) -> Level {
  require at < list.size
  claim result == level_in(list, at, channel)

  for i in reverse 0..at + 1 {
    invariant level_in(list, i - 1, channel) == level_in(list, at, channel)

    if list[i].levels.get(channel) is some(level) { return level }
  }

  0
}

// Returns the position of the first later cue that a change stops at, or else the list's size.
fn end_of_reach(list: [Cue], at: Size, channel: Channel, reach: Reach) -> Size {
  require at < list.size
  claim at < result <= list.size
  claim every i in 0..list.size {
    reaches(list, at, at, i, channel, reach) == (at <= i < result)
  }

  for next in at + 1..list.size {
    invariant reaches(list, at, at, next - 1, channel, reach)

    if reach is :cue_only or list[next].is_block or list[next].levels.has(channel) { return next }
  }

  list.size
}
