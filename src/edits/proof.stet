// What the helpers of `apply` have done so far. These terms only serve to prove its promises.
part of edits

// Whether these channels have the change, as far as it's meant to show, and the rest are as they
// were.
spec fn is_changed(
  before: [Cue],
  after: [Cue],
  first: Int,
  last: Int,
  channels: [Channel],
  change: Change,
  reach: Reach,
) -> Bool {
  before.size == after.size and every i in 0..before.size {
    every channel: Channel {
      if channels.has(channel) {
        (not first <= i <= last
            or after[i].levels.has(channel)
              == levels.records_after(before, first, i, channel, change))
          and level_in(after, i, channel)
            == if reaches(before, first, last, i, channel, reach) {
              levels.shown_after(before, first, i, channel, change)
            } else {
              level_in(before, i, channel)
            }
      } else {
        after[i].levels.get(channel) == before[i].levels.get(channel)
          and level_in(after, i, channel) == level_in(before, i, channel)
      }
    }
  }
}

// Whether the lists differ only as edits to the levels of the run may make them.
spec fn only_edits(before: [Cue], after: [Cue], first: Int, last: Int, reach: Reach) -> Bool {
  levels.same_headings(before, after) and every i in 0..before.size {
    first <= i <= last or every channel: Channel {
      (not before[i].levels.has(channel)
          or after[i].levels.get(channel) == before[i].levels.get(channel))
        and ((i > last and reach is :tracking and not before[i].is_block)
          or level_in(after, i, channel) == level_in(before, i, channel))
    }
  }
}

// Whether these are just the levels that edits to the run added to other cues, and each is needed.
spec fn are_additions(
  additions: [Addition],
  before: [Cue],
  after: [Cue],
  first: Int,
  last: Int,
  reach: Reach,
) -> Bool {
  before.size == after.size
    and has_rising_channels(additions)
    and every i in 0..before.size {
      first <= i <= last or is_reported(before[i], after[i], additions)
    }
    and every addition in additions {
      (addition.purpose is :keep_block or reach is :cue_only)
        and any i in last + 1..before.size { is_needed(addition, before, i, after, i) }
    }
}

// Whether these channels have been traced from the cue at `at`, and the rest are as they were.
spec fn is_traced(
  before: [Cue],
  after: [Cue],
  at: Int,
  channels: [Channel],
  setting: Setting,
) -> Bool {
  levels.same_headings(before, after) and every i in 0..before.size {
    every channel: Channel {
      if channels.has(channel) {
        level_in(after, i, channel) == shown_traced(before, at, i, channel, setting)
          and if i <= at {
            after[i].levels.has(channel) == records_traced(before, at, i, channel, setting)
          } else {
            after[i].levels.has(channel) or not before[i].levels.has(channel)
          }
      } else {
        after[i].levels.get(channel) == before[i].levels.get(channel)
          and level_in(after, i, channel) == level_in(before, i, channel)
      }
    }
  }
}

// Whether these have every level that traces added to other cues, and each is needed.
spec fn are_traced_additions(
  additions: [Addition],
  before: [Cue],
  after: [Cue],
  at: Int,
  setting: Setting,
) -> Bool {
  before.size == after.size
    and has_rising_channels(additions)
    and every i in 0..before.size { i == at or is_reported(before[i], after[i], additions) }
    and every addition in additions {
      is_start(addition, before, after, at, setting)
        or (addition.purpose is :keep_block
          and any i in at + 1..before.size { is_needed(addition, before, i, after, i) })
    }
}
