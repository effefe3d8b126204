// What the helpers of `apply` have done so far. These terms only serve to prove its promises.
part of edits

// Only an absolute level does anything to a channel that no cue records.
spec fn can_skip_unused(used: Set<Channel>, channels: [Channel], method: Method) -> Bool {
  if method is :direct(:set(:absolute(_)), _) | :traced(:absolute(_)) {
    every channel in channels { used.has(channel) }
  }
}

// Whether just these channels have been changed.
spec fn is_done(
  before: [Cue],
  after: [Cue],
  first: Int,
  last: Int,
  channels: [Channel],
  method: Method,
) -> Bool {
  match method {
    :direct(change, reach) => only_edits(before, after, first, last, reach)
      and is_changed(before, after, first, last, channels, change, reach)
    :traced(setting) => is_traced(before, after, last, channels, setting)
  }
}

// Whether these are the levels that the changes have added to other cues.
spec fn are_reported(
  additions: [Addition],
  before: [Cue],
  after: [Cue],
  first: Int,
  last: Int,
  method: Method,
) -> Bool {
  match method {
    :direct(_, reach) => are_additions(additions, before, after, first, last, reach)
    :traced(setting) => are_traced_additions(additions, before, after, last, setting)
  }
}

// Whether these channels have the change, as far as it's meant to show, and the rest are as they
// were.
spec fn is_changed(
  before: [Cue],
  after: [Cue],
  first: Int,
  last: Int,
  channels: [Channel],
  change: Change,
  reach: Reach,
) -> Bool {
  before.size == after.size and every i in 0..before.size {
    every channel: Channel {
      if channels.has(channel) {
        (not first <= i <= last
            or after[i].levels.has(channel)
              == levels.records_after(before, first, i, channel, change))
          and level_in(after, i, channel)
            == if reaches(before, first, last, i, channel, reach) {
              levels.shown_after(before, first, i, channel, change)
            } else {
              level_in(before, i, channel)
            }
      } else {
        after[i].levels.get(channel) == before[i].levels.get(channel)
          and level_in(after, i, channel) == level_in(before, i, channel)
      }
    }
  }
}

// Whether the lists differ only as edits to the levels of the run may make them.
spec fn only_edits(before: [Cue], after: [Cue], first: Int, last: Int, reach: Reach) -> Bool {
  levels.same_headings(before, after) and every i in 0..before.size {
    first <= i <= last or every channel: Channel {
      (not before[i].levels.has(channel)
          or after[i].levels.get(channel) == before[i].levels.get(channel))
        and ((i > last and reach is :tracking and not before[i].is_block)
          or level_in(after, i, channel) == level_in(before, i, channel))
    }
  }
}

// Whether these are just the levels that edits to the run added to other cues, and each is needed.
spec fn are_additions(
  additions: [Addition],
  before: [Cue],
  after: [Cue],
  first: Int,
  last: Int,
  reach: Reach,
) -> Bool {
  before.size == after.size
    and has_rising_channels(additions)
    and every i in 0..before.size {
      first <= i <= last or is_reported(before[i], after[i], additions)
    }
    and every addition in additions {
      (addition.purpose is :keep_block or reach is :cue_only)
        and any i in last + 1..before.size { is_needed(addition, before, i, after, i) }
    }
}

// Whether these channels have been traced from the cue at `at`, and the rest are as they were.
spec fn is_traced(
  before: [Cue],
  after: [Cue],
  at: Int,
  channels: [Channel],
  setting: Setting,
) -> Bool {
  levels.same_headings(before, after) and every i in 0..before.size {
    every channel: Channel {
      if channels.has(channel) {
        level_in(after, i, channel) == shown_traced(before, at, i, channel, setting)
          and if i <= at {
            after[i].levels.has(channel) == records_traced(before, at, i, channel, setting)
          } else {
            after[i].levels.has(channel) or not before[i].levels.has(channel)
          }
      } else {
        after[i].levels.get(channel) == before[i].levels.get(channel)
          and level_in(after, i, channel) == level_in(before, i, channel)
      }
    }
  }
}

// Whether these have every level that traces added to other cues, and each is needed.
spec fn are_traced_additions(
  additions: [Addition],
  before: [Cue],
  after: [Cue],
  at: Int,
  setting: Setting,
) -> Bool {
  before.size == after.size
    and has_rising_channels(additions)
    and every i in 0..before.size { i == at or is_reported(before[i], after[i], additions) }
    and every addition in additions {
      is_start(addition, before, after, at, setting)
        or (addition.purpose is :keep_block
          and any i in at + 1..before.size { is_needed(addition, before, i, after, i) })
    }
}

// A channel that no cue records is off in all of them, so it's as it should be already.
proof fn unused_is_done(list: [Cue], first: Int, last: Int, channel: Channel, method: Method) {
  require 0 <= first <= last < list.size
  require every cue in list { not cue.levels.has(channel) }
  require method is not :direct(:set(:absolute(_)), _) | :traced(:absolute(_))
  claim is_done(list, list, first, last, [channel], method)
}

// A change to the next channel leaves the earlier ones as they were.
proof fn next_is_done(
  before: [Cue],
  so_far: [Cue],
  after: [Cue],
  first: Int,
  last: Int,
  channels: [Channel],
  done: Int,
  method: Method,
) {
  require 0 <= first <= last < before.size, 0 <= done < channels.size
  require not channels[..done].has(channels[done])
  require is_done(before, so_far, first, last, channels[..done], method)
  require is_done(so_far, after, first, last, [channels[done]], method)
  claim is_done(before, after, first, last, channels[..done + 1], method)
}

// So the levels that were added for them are still needed.
proof fn next_is_reported(
  before: [Cue],
  so_far: [Cue],
  after: [Cue],
  first: Int,
  last: Int,
  channel: Channel,
  method: Method,
  additions: [Addition],
  added: [Addition],
) {
  require 0 <= first <= last < before.size
  require levels.same_headings(before, so_far)
  require every i in 0..before.size {
    so_far[i].levels.get(channel) == before[i].levels.get(channel)
      and level_in(so_far, i, channel) == level_in(before, i, channel)
  }

  require is_done(so_far, after, first, last, [channel], method)
  require are_reported(additions, before, so_far, first, last, method)
  require are_reported(added, so_far, after, first, last, method)
  require every addition in additions { addition.channel < channel }
  require every addition in added { addition.channel == channel }
  claim are_reported(additions + added, before, after, first, last, method)
}

proof fn trace_only_nudges(
  before: [Cue],
  after: [Cue],
  first: Int,
  last: Int,
  channels: [Channel],
  method: Method,
) {
  require is_done(before, after, first, last, channels, method)
  claim if method is :traced(:relative(offset)) { only_nudges(before, after, offset) }
}
