// What `apply` promises about an edit. Nothing here runs, and nothing here may call the code that
// it judges.
part of edits

// An edit is refused exactly when this is false.
spec fn is_allowed(list: [Cue], request: Edit) -> Bool {
  has_both_ends = has_cue(list, request.first) and has_cue(list, request.last)
  match request.action {
    :clear(channels, _) => has_both_ends and any cue in list {
      names(request, cue) and any channel in channels { cue.levels.has(channel) }
    }
    :insert(_) => not has_cue(list, request.first)
    :set(_, _, _) | :trace(_, _) | :delete(_) | :block | :unblock => has_both_ends
  }
}

// Every cue that isn't deleted is still there, with all that the edit has to leave.
spec fn keeps_cues(before: [Cue], after: [Cue], request: Edit) -> Bool {
  every at in 0..before.size {
    if moved(before, at, after, request) is some(now) { is_kept(before, at, after, now, request) }
  }
}

// The cues that are named get what was asked for, and nothing else.
spec fn edits_named_cues(before: [Cue], after: [Cue], request: Edit) -> Bool {
  request.action is :delete(_) or every at, cue in before {
    if names(request, cue) {
      at < after.size and is_edited(before, at, after[at], request)
    }
  }
}

// Tracking survives, since no cue in a run but the first gains a level of its own.
spec fn keeps_tracking(before: [Cue], after: [Cue], request: Edit) -> Bool {
  request.action is :delete(_) or every at, cue in before {
    if request.first < cue.number <= request.last {
      at < after.size and every channel, _ in after[at].levels { cue.levels.has(channel) }
    }
  }
}

// In no cue does a relative change light a channel, or move one further than it was asked to.
spec fn bounds_relative_change(before: [Cue], after: [Cue], request: Edit) -> Bool {
  if request.action is :set(_, :relative(offset), _) | :trace(_, :relative(offset)) {
    only_nudges(before, after, offset)
  }
}

// Nor does it record or remove a level of a channel that's off in all the named cues.
spec fn leaves_off_channels(before: [Cue], after: [Cue], request: Edit) -> Bool {
  if request.action is :set(_, :relative(_), _) | :trace(_, :relative(_)) {
    before.size == after.size and every channel: Channel {
      if is_off(before, request, channel) {
        every at in 0..after.size {
          after[at].levels.get(channel) == before[at].levels.get(channel)
        }
      }
    }
  }
}

// From the named cue on, the show looks as it would after the same edit without a trace.
spec fn matches_untraced_edit(before: [Cue], after: [Cue], request: Edit) -> Bool {
  if request.action is :trace(channels, setting) {
    every at in 0..after.size {
      if is_run(before, at, at, request) {
        every other in at..after.size {
          every channel: Channel {
            level_in(after, other, channel)
              == level_after(before, at, at, :set(channels, setting, :tracking), other, channel)
          }
        }
      }
    }
  }
}

// A trace goes no further back than each channel's source, and touches no other channel.
spec fn confines_trace(before: [Cue], after: [Cue], request: Edit) -> Bool {
  if request.action is :trace(channels, _) {
    every at in 0..after.size {
      if is_run(before, at, at, request) { is_confined(before, after, at, channels) }
    }
  }
}

spec fn inserts_new_cue(after: [Cue], request: Edit) -> Bool {
  if request.action is :insert(label) {
    any at, cue in after { cue.number == request.first and is_new(after, at, label) }
  }
}

spec fn deletes_named_cues(after: [Cue], request: Edit) -> Bool {
  if request.action is :delete(_) {
    every cue in after { not names(request, cue) }
  }
}

spec fn adds_no_other_cue(before: [Cue], after: [Cue], request: Edit) -> Bool {
  match request.action {
    :insert(_) => after.size == before.size + 1
    :delete(_) => every first in 0..before.size {
      every last in 0..before.size {
        if is_run(before, first, last, request) { after.size == before.size - (last - first + 1) }
      }
    }
    else => after.size == before.size
  }
}

// A set, a clear or a delete shows as far as it's meant to, and no further.
spec fn carries_forward(before: [Cue], after: [Cue], request: Edit) -> Bool {
  every first in 0..before.size {
    every last in 0..before.size {
      if is_run(before, first, last, request) { is_carried(before, after, first, last, request) }
    }
  }
}

// Each level that's reported was added, either to a later cue that has to keep its look and
// wouldn't without it, or else to the cue where a block stopped a trace.
spec fn reports_only_needed_levels(
  before: [Cue],
  after: [Cue],
  request: Edit,
  additions: [Addition],
) -> Bool {
  every addition in additions {
    any at, cue in before {
      cue.number > request.last
        and is_protected(cue, request)
        and moved(before, at, after, request) is some(now)
        and is_needed(addition, before, at, after, now)
    }
      or (request.action is :trace(_, setting) and any at, cue in before {
        names(request, cue) and is_start(addition, before, after, at, setting)
      })
  }
}

// Every level that's added to another cue is reported.
spec fn reports_every_added_level(
  before: [Cue],
  after: [Cue],
  request: Edit,
  additions: [Addition],
) -> Bool {
  every at, cue in before {
    if not names(request, cue) and moved(before, at, after, request) is some(now) {
      0 <= now < after.size and is_reported(cue, after[now], additions)
    }
  }
}

// Each is reported just once, in order of channel. A channel only comes twice if its trace starts
// after one block and ends at another.
spec fn has_rising_channels(additions: [Addition]) -> Bool {
  every later in 0..additions.size {
    every earlier in 0..later {
      additions[earlier].channel < additions[later].channel
        or (additions[earlier].channel == additions[later].channel
          and additions[earlier].purpose is :start_after_block
          and additions[later].purpose is :keep_block)
    }
  }
}

// The rest of this file defines the terms that the promises above use.

pub spec fn names(request: Edit, cue: Cue) -> Bool { request.first <= cue.number <= request.last }

// Whether the edit has to leave this cue looking as it did.
pub spec fn is_protected(cue: Cue, request: Edit) -> Bool {
  match request.action {
    :set(_, _, reach) | :clear(_, reach) | :delete(reach) => {
      cue.number < request.first
        or (cue.number > request.last and (cue.is_block or reach is :cue_only))
    }
    :trace(_, _) => cue.is_block and not names(request, cue)
    :insert(_) | :block | :unblock => true
  }
}

// Whether the edit is a trace that may replace this cue's own level, if that's the channel's
// source.
pub spec fn may_replace(request: Edit, cue: Cue, channel: Channel) -> Bool {
  request.action is :trace(named, _)
    and named.has(channel)
    and cue.number < request.first
    and not cue.is_block
}

// Whether the cue at `at` in `before` is at `now` in `after`, with all that the edit has to leave.
spec fn is_kept(before: [Cue], at: Int, after: [Cue], now: Int, request: Edit) -> Bool {
  0 <= at < before.size
    and 0 <= now < after.size
    and after[now].number == before[at].number
    and after[now].label == before[at].label
    and (not is_protected(before[at], request) or every channel: Channel {
      level_in(after, now, channel) == level_in(before, at, channel)
    })
    and (names(request, before[at])
      or (after[now].is_block == before[at].is_block and every channel, level in before[at].levels {
        after[now].levels.get(channel) == level
          or (after[now].levels.has(channel) and may_replace(request, before[at], channel))
      }))
}

// Where the cue at `at` in `before` should be in `after`, or none if the edit deletes it.
spec fn moved(before: [Cue], at: Int, after: [Cue], request: Edit) -> Int? {
  cue = try before.get(at)
  if cue.number < request.first { return at }
  if request.action is :delete(_) and names(request, cue) { return none }
  at + after.size - before.size
}

// Whether `now` is what an edit makes of the named cue at `at`, if it doesn't insert or delete it.
spec fn is_edited(before: [Cue], at: Int, now: Cue, request: Edit) -> Bool {
  was = before.get(at) else return false
  action = request.action
  now.is_block == (action is :block or (was.is_block and action is not :unblock))
    and every channel: Channel {
      match action {
        :set(named, setting, _) if named.has(channel) => {
          shown = level_in(before, at, channel)
          level = new_level(setting, shown)
          is_given = was.number == request.first and (setting is :absolute(_) or level != shown)
          match now.levels.get(channel) {
            some(recorded) => (was.levels.has(channel) or is_given) and recorded == level
            none => not was.levels.has(channel) and not is_given
          }
        }
        :trace(named, setting) if named.has(channel) => match now.levels.get(channel) {
          some(recorded) => records_traced(before, at, at, channel, setting)
            and recorded == new_level(setting, level_in(before, at, channel))
          none => not records_traced(before, at, at, channel, setting)
        }
        :clear(named, _) if named.has(channel) => not now.levels.has(channel)
        else => now.levels.get(channel) == was.levels.get(channel)
      }
    }
}

// Whether a change that's traced from the cue at `at` has to start in the cue at `other`, since the
// cue before that is a block that shows the same level.
spec fn stops_at_block(
  list: [Cue],
  at: Int,
  other: Int,
  channel: Channel,
  setting: Setting,
) -> Bool {
  shown = level_in(list, at, channel)
  0 < other < list.size
    and list[other - 1].is_block
    and not list[other].levels.has(channel)
    and reaches_back(list, at, other, channel)
    and new_level(setting, shown) != shown
}

// Whether the cue at `other`, which is no later than `at`, should record the channel once it's been
// traced from there.
spec fn records_traced(
  list: [Cue],
  at: Int,
  other: Int,
  channel: Channel,
  setting: Setting,
) -> Bool {
  0 <= other < list.size
    and (list[other].levels.has(channel)
      or stops_at_block(list, at, other, channel, setting)
      or (other == at and level_in(list, at, channel) == 0 and setting is :absolute(_)))
}

// The level that the cue at `other` should show, once the channel has been traced from `at`.
spec fn shown_traced(list: [Cue], at: Int, other: Int, channel: Channel, setting: Setting) -> Int {
  shown = level_in(list, other, channel)
  if reaches_back(list, at, other, channel) or reaches(list, at, at, other, channel, :tracking) {
    new_level(setting, shown)
  } else {
    shown
  }
}

// Whether the cue at `at` is as a new one should be.
spec fn is_new(list: [Cue], at: Int, label: Str) -> Bool {
  0 <= at < list.size
    and list[at].label == label
    and not list[at].is_block
    and every channel: Channel {
      not list[at].levels.has(channel)
        and level_in(list, at, channel) == level_in(list, at - 1, channel)
    }
}

// The level that the cue at `other` should show, once the action is done to the run. Where levels
// are removed, the one from the cue before the run shows through.
spec fn level_after(
  list: [Cue],
  first: Int,
  last: Int,
  action: Action,
  other: Int,
  channel: Channel,
) -> Int {
  shown = level_in(list, other, channel)
  inherited = level_in(list, first - 1, channel)
  match action {
    :set(named, setting, reach)
      if named.has(channel) and reaches(list, first, last, other, channel, reach) =>
        new_level(setting, shown)
    :trace(named, setting) if named.has(channel) =>
      shown_traced(list, last, other, channel, setting)
    :clear(named, reach)
      if named.has(channel) and reaches(list, first, last, other, channel, reach) => inherited
    :delete(reach) if reaches(list, first, last, other, channel, reach) => inherited
    else => shown
  }
}

// Whether these are the positions of the first and last cues that the edit names.
spec fn is_run(list: [Cue], first: Int, last: Int, request: Edit) -> Bool {
  0 <= first <= last < list.size
    and list[first].number == request.first
    and list[last].number == request.last
}

spec fn is_carried(before: [Cue], after: [Cue], first: Int, last: Int, request: Edit) -> Bool {
  every other in 0..before.size {
    if moved(before, other, after, request) is some(now) {
      every channel: Channel {
        level_in(after, now, channel)
          == level_after(before, first, last, request.action, other, channel)
      }
    }
  }
}

// Whether the addition is a level that the cue at `at` in `before` didn't have, and without which
// that cue, at `now` in `after`, wouldn't look as it did.
spec fn is_needed(addition: Addition, before: [Cue], at: Int, after: [Cue], now: Int) -> Bool {
  0 <= at < before.size
    and 0 <= now < after.size
    and addition.cue == before[at].number
    and addition.purpose == if before[at].is_block { Purpose.keep_block } else { Purpose.restore }
    and not before[at].levels.has(addition.channel)
    and after[now].levels.get(addition.channel) == addition.level
    and addition.level == level_in(before, at, addition.channel)
    and addition.level != level_in(after, now - 1, addition.channel)
}

// Whether this is the level with which a trace from the cue at `at` had to start after a block.
spec fn is_start(
  addition: Addition,
  before: [Cue],
  after: [Cue],
  at: Int,
  setting: Setting,
) -> Bool {
  before.size == after.size and addition.purpose is :start_after_block and any i, cue in before {
    addition.cue == cue.number
      and stops_at_block(before, at, i, addition.channel, setting)
      and after[i].levels.get(addition.channel) == addition.level
  }
}

// Whether the additions have every level that the cue has gained.
spec fn is_reported(was: Cue, now: Cue, additions: [Addition]) -> Bool {
  every channel: Channel {
    was.levels.has(channel)
      or not now.levels.has(channel)
      or any addition in additions { addition.cue == was.number and addition.channel == channel }
  }
}

// Whether a trace from the cue at `at` has left alone the channels that it doesn't name, the cues
// before each channel's source, the earlier cues where it's off, and every level that another cue
// records, but for the source's.
spec fn is_confined(before: [Cue], after: [Cue], at: Int, channels: [Channel]) -> Bool {
  before.size == after.size and 0 <= at < before.size and every i in 0..before.size {
    every channel: Channel {
      is_same = after[i].levels.get(channel) == before[i].levels.get(channel)
        and level_in(after, i, channel) == level_in(before, i, channel)

      is_same
        or (channels.has(channel)
          and every source in i + 1..=at { not cues.is_source(before, at, channel, source) }
          and (i >= at or level_in(before, at, channel) != 0)
          and (not before[i].levels.has(channel) or cues.is_source(before, at, channel, i)))
    }
  }
}

// Whether no channel has been lit in any cue, or moved further than the offset.
spec fn only_nudges(before: [Cue], after: [Cue], offset: Int) -> Bool {
  every at in 0..after.size {
    every channel: Channel {
      (was, now) = (level_in(before, at, channel), level_in(after, at, channel))
      (was != 0 or now == 0) and was + min(offset, 0) <= now <= was + max(offset, 0)
    }
  }
}

spec fn is_off(list: [Cue], request: Edit, channel: Channel) -> Bool {
  every at, cue in list {
    if names(request, cue) { level_in(list, at, channel) == 0 }
  }
}

spec fn has_cue(list: [Cue], number: CueNumber) -> Bool {
  any cue in list { cue.number == number }
}
