// The edits that a designer can make, and what each promises about the other cues.
import ./cues { Channel, Channels, Cue, CueNumber, Level, covers, in_order, level_in }
import ./levels { Change, Reach, Setting, new_level, reaches, reaches_back }

pub type Action =
  | set(Channels, Setting, Reach)
  | trace(Channels, Setting)  // This is a set that changes each channel at its source.
  | clear(Channels, Reach)
  | insert(label: Text)
  | delete(Reach)
  | block
  | unblock

// An edit names the run of cues from `first` to `last`, which is often just one cue.
pub data Edit { first: CueNumber, last: CueNumber, action: Action }
  where first == last or (first < last and action is :set(_, _, _) | :clear(_, _) | :delete(_))

pub type Refusal = no_such_cue(CueNumber) | cue_exists | not_recorded(Channels)

pub type Purpose = keep_block | restore | start_after_block

// A level that an edit added to a later cue, so that the cue looks as it did, or that a trace added
// to the cue after a block, so that the block does.
pub data Addition { cue: CueNumber, purpose: Purpose, channel: Channel, level: Level }

pub spec fn names(request: Edit, cue: Cue) -> Bool { request.first <= cue.number <= request.last }

// Whether the edit has to leave this cue looking as it did.
pub spec fn is_protected(cue: Cue, request: Edit) -> Bool {
  match request.action {
    :set(_, _, reach) | :clear(_, reach) | :delete(reach) => {
      cue.number < request.first
        or (cue.number > request.last and (cue.is_block or reach is :cue_only))
    }
    :trace(_, _) => cue.is_block and not names(request, cue)
    :insert(_) | :block | :unblock => true
  }
}

// Whether the edit is a trace that may replace this cue's own level, if that's the channel's
// source.
pub spec fn may_replace(request: Edit, cue: Cue, channel: Channel) -> Bool {
  request.action is :trace(named, _)
    and named.has(channel)
    and cue.number < request.first
    and not cue.is_block
}

// Whether the cue at `at` in `before` is at `now` in `after`, with all that the edit has to leave.
spec fn is_kept(before: [Cue], at: Int, after: [Cue], now: Int, request: Edit) -> Bool {
  0 <= at < before.size
    and 0 <= now < after.size
    and after[now].number == before[at].number
    and after[now].label == before[at].label
    and (not is_protected(before[at], request) or every channel: Channel {
      level_in(after, now, channel) == level_in(before, at, channel)
    })
    and (names(request, before[at])
      or (after[now].is_block == before[at].is_block and every channel, level in before[at].levels {
        after[now].levels.get(channel) == level
          or (after[now].levels.has(channel) and may_replace(request, before[at], channel))
      }))
}

// Where the cue at `at` in `before` should be in `after`, or none if the edit deletes it.
spec fn moved(before: [Cue], at: Int, after: [Cue], request: Edit) -> Int? {
  cue = try before.get(at)
  if cue.number < request.first { return at }
  if request.action is :delete(_) and names(request, cue) { return none }
  at + after.size - before.size
}

// Whether `now` is what an edit makes of the named cue at `at`, if it doesn't insert or delete it.
spec fn is_edited(before: [Cue], at: Int, now: Cue, request: Edit) -> Bool {
  was = before.get(at) else return false
  action = request.action
  now.is_block == (action is :block or (was.is_block and action is not :unblock))
    and every channel: Channel {
      match action {
        :set(named, setting, _) if named.has(channel) => {
          shown = level_in(before, at, channel)
          level = new_level(setting, shown)
          is_given = was.number == request.first and (setting is :absolute(_) or level != shown)
          match now.levels.get(channel) {
            some(recorded) => (was.levels.has(channel) or is_given) and recorded == level
            none => not was.levels.has(channel) and not is_given
          }
        }
        :trace(named, setting) if named.has(channel) => match now.levels.get(channel) {
          some(recorded) => records_traced(before, at, at, channel, setting)
            and recorded == new_level(setting, level_in(before, at, channel))
          none => not records_traced(before, at, at, channel, setting)
        }
        :clear(named, _) if named.has(channel) => not now.levels.has(channel)
        else => now.levels.get(channel) == was.levels.get(channel)
      }
    }
}

// Whether a change that's traced from the cue at `at` has to start in the cue at `other`, since the
// cue before that is a block that shows the same level.
spec fn stops_at_block(
  list: [Cue],
  at: Int,
  other: Int,
  channel: Channel,
  setting: Setting,
) -> Bool {
  shown = level_in(list, at, channel)
  0 < other < list.size
    and list[other - 1].is_block
    and not list[other].levels.has(channel)
    and reaches_back(list, at, other, channel)
    and new_level(setting, shown) != shown
}

// Whether the cue at `other`, which is no later than `at`, should record the channel once it's been
// traced from there.
spec fn records_traced(
  list: [Cue],
  at: Int,
  other: Int,
  channel: Channel,
  setting: Setting,
) -> Bool {
  0 <= other < list.size
    and (list[other].levels.has(channel)
      or stops_at_block(list, at, other, channel, setting)
      or (other == at and level_in(list, at, channel) == 0 and setting is :absolute(_)))
}

// The level that the cue at `other` should show, once the channel has been traced from `at`.
spec fn shown_traced(list: [Cue], at: Int, other: Int, channel: Channel, setting: Setting) -> Int {
  shown = level_in(list, other, channel)
  if reaches_back(list, at, other, channel) or reaches(list, at, at, other, channel, :tracking) {
    new_level(setting, shown)
  } else {
    shown
  }
}

// Whether the cue at `at` is as a new one should be.
spec fn is_new(list: [Cue], at: Int, label: Str) -> Bool {
  0 <= at < list.size
    and list[at].label == label
    and not list[at].is_block
    and every channel: Channel {
      not list[at].levels.has(channel)
        and level_in(list, at, channel) == level_in(list, at - 1, channel)
    }
}

// The level that the cue at `other` should show, once the action is done to the run. Where levels
// are removed, the one from the cue before the run shows through.
spec fn level_after(
  list: [Cue],
  first: Int,
  last: Int,
  action: Action,
  other: Int,
  channel: Channel,
) -> Int {
  shown = level_in(list, other, channel)
  inherited = level_in(list, first - 1, channel)
  match action {
    :set(named, setting, reach)
      if named.has(channel) and reaches(list, first, last, other, channel, reach) =>
        new_level(setting, shown)
    :trace(named, setting) if named.has(channel) =>
      shown_traced(list, last, other, channel, setting)
    :clear(named, reach)
      if named.has(channel) and reaches(list, first, last, other, channel, reach) => inherited
    :delete(reach) if reaches(list, first, last, other, channel, reach) => inherited
    else => shown
  }
}

// Whether these are the positions of the first and last cues that the edit names.
spec fn is_run(list: [Cue], first: Int, last: Int, request: Edit) -> Bool {
  0 <= first <= last < list.size
    and list[first].number == request.first
    and list[last].number == request.last
}

spec fn is_carried(before: [Cue], after: [Cue], first: Int, last: Int, request: Edit) -> Bool {
  every other in 0..before.size {
    if moved(before, other, after, request) is some(now) {
      every channel: Channel {
        level_in(after, now, channel)
          == level_after(before, first, last, request.action, other, channel)
      }
    }
  }
}

// Whether the addition is a level that the cue at `at` in `before` didn't have, and without which
// that cue, at `now` in `after`, wouldn't look as it did.
spec fn is_needed(addition: Addition, before: [Cue], at: Int, after: [Cue], now: Int) -> Bool {
  0 <= at < before.size
    and 0 <= now < after.size
    and addition.cue == before[at].number
    and addition.purpose == if before[at].is_block { Purpose.keep_block } else { Purpose.restore }
    and not before[at].levels.has(addition.channel)
    and after[now].levels.get(addition.channel) == addition.level
    and addition.level == level_in(before, at, addition.channel)
    and addition.level != level_in(after, now - 1, addition.channel)
}

// Whether this is the level with which a trace from the cue at `at` had to start after a block.
spec fn is_start(
  addition: Addition,
  before: [Cue],
  after: [Cue],
  at: Int,
  setting: Setting,
) -> Bool {
  before.size == after.size and addition.purpose is :start_after_block and any i, cue in before {
    addition.cue == cue.number
      and stops_at_block(before, at, i, addition.channel, setting)
      and after[i].levels.get(addition.channel) == addition.level
  }
}

// Whether the additions have every level that the cue has gained.
spec fn is_reported(was: Cue, now: Cue, additions: [Addition]) -> Bool {
  every channel: Channel {
    was.levels.has(channel)
      or not now.levels.has(channel)
      or any addition in additions { addition.cue == was.number and addition.channel == channel }
  }
}

// A channel only comes twice if its trace starts after one block and ends at another.
spec fn has_rising_channels(additions: [Addition]) -> Bool {
  every later in 0..additions.size {
    every earlier in 0..later {
      additions[earlier].channel < additions[later].channel
        or (additions[earlier].channel == additions[later].channel
          and additions[earlier].purpose is :start_after_block
          and additions[later].purpose is :keep_block)
    }
  }
}

// Whether a trace from the cue at `at` has left alone the channels that it doesn't name, the cues
// before each channel's source, the earlier cues where it's off, and every level that another cue
// records, but for the source's.
spec fn is_confined(before: [Cue], after: [Cue], at: Int, channels: [Channel]) -> Bool {
  before.size == after.size and 0 <= at < before.size and every i in 0..before.size {
    every channel: Channel {
      is_same = after[i].levels.get(channel) == before[i].levels.get(channel)
        and level_in(after, i, channel) == level_in(before, i, channel)

      is_same
        or (channels.has(channel)
          and every source in i + 1..=at { not cues.is_source(before, at, channel, source) }
          and (i >= at or level_in(before, at, channel) != 0)
          and (not before[i].levels.has(channel) or cues.is_source(before, at, channel, i)))
    }
  }
}

// Whether no channel has been lit in any cue, or moved further than the offset.
spec fn only_nudges(before: [Cue], after: [Cue], offset: Int) -> Bool {
  every at in 0..after.size {
    every channel: Channel {
      (was, now) = (level_in(before, at, channel), level_in(after, at, channel))
      (was != 0 or now == 0) and was + min(offset, 0) <= now <= was + max(offset, 0)
    }
  }
}

spec fn is_off(list: [Cue], request: Edit, channel: Channel) -> Bool {
  every at, cue in list {
    if names(request, cue) { level_in(list, at, channel) == 0 }
  }
}

spec fn has_cue(list: [Cue], number: CueNumber) -> Bool {
  any cue in list { cue.number == number }
}

spec fn is_allowed(list: [Cue], request: Edit) -> Bool {
  has_both_ends = has_cue(list, request.first) and has_cue(list, request.last)
  match request.action {
    :clear(channels, _) => has_both_ends and any cue in list {
      names(request, cue) and any channel in channels { cue.levels.has(channel) }
    }
    :insert(_) => not has_cue(list, request.first)
    :set(_, _, _) | :trace(_, _) | :delete(_) | :block | :unblock => has_both_ends
  }
}

// `used` has every channel that the list records, so an edit needn't search the cues for any other.
pub fn apply(edit list: List<Cue>, request: Edit, edit used: Set<Channel>) -> List<Addition> {
  proved require in_order(list), covers(used, list)
  claim in_order(list) and covers(used, list)
  claim succeeds == is_allowed(old list, request)
  claim if fails { identical(list, old list) }
  claim if succeeds {
    every at in 0..(old list).size {
      if moved(old list, at, list, request) is some(now) {
        is_kept(old list, at, list, now, request)
      }
    }
  }

  // The cues that are named get what was asked for, and nothing else.
  claim if succeeds and request.action is not :delete(_) {
    every at, cue in old list {
      if names(request, cue) { is_edited(old list, at, list[at], request) }
    }
  }

  // Tracking survives, since no cue in a run but the first gains a level of its own.
  claim if succeeds and request.action is not :delete(_) {
    every at, cue in old list {
      if request.first < cue.number <= request.last {
        every channel, _ in list[at].levels { cue.levels.has(channel) }
      }
    }
  }

  // In no cue does a relative change light a channel, or move one further than it was asked to.
  claim if succeeds
      and request.action is :set(_, :relative(offset), _) | :trace(_, :relative(offset)) {
    only_nudges(old list, list, offset)
  }

  // Nor does it record or remove a level of a channel that's off in all the named cues.
  claim if succeeds and request.action is :set(_, :relative(_), _) | :trace(_, :relative(_)) {
    every channel: Channel {
      if is_off(old list, request, channel) {
        every at in 0..list.size {
          list[at].levels.get(channel) == (old list)[at].levels.get(channel)
        }
      }
    }
  }

  // From the named cue on, the show looks as it would after the same edit without a trace.
  claim if succeeds and request.action is :trace(channels, setting) {
    every at in 0..list.size {
      if is_run(old list, at, at, request) {
        every other in at..list.size {
          every channel: Channel {
            level_in(list, other, channel)
              == level_after(old list, at, at, :set(channels, setting, :tracking), other, channel)
          }
        }
      }
    }
  }

  claim if succeeds and request.action is :trace(channels, _) {
    every at in 0..list.size {
      if is_run(old list, at, at, request) { is_confined(old list, list, at, channels) }
    }
  }

  claim if succeeds and request.action is :insert(label) {
    any at, cue in list { cue.number == request.first and is_new(list, at, label) }
  }

  claim if succeeds and request.action is :delete(_) {
    every cue in list { not names(request, cue) }
  }

  // No other cue appears.
  claim if succeeds {
    match request.action {
      :insert(_) => list.size == (old list).size + 1
      :delete(_) => every first in 0..(old list).size {
        every last in 0..(old list).size {
          if is_run(old list, first, last, request) {
            list.size == (old list).size - (last - first + 1)
          }
        }
      }
      else => list.size == (old list).size
    }
  }

  // A set, a clear or a delete shows as far as it's meant to, and no further.
  claim if succeeds {
    every first in 0..(old list).size {
      every last in 0..(old list).size {
        if is_run(old list, first, last, request) {
          is_carried(old list, list, first, last, request)
        }
      }
    }
  }

  // Each level that's reported was added, either to a later cue that has to keep its look and
  // wouldn't without it, or else to the cue where a block stopped a trace.
  claim if succeeds {
    every addition in result {
      any at, cue in old list {
        cue.number > request.last
          and is_protected(cue, request)
          and moved(old list, at, list, request) is some(now)
          and is_needed(addition, old list, at, list, now)
      }
        or (request.action is :trace(_, setting) and any at, cue in old list {
          names(request, cue) and is_start(addition, old list, list, at, setting)
        })
    }
  }

  // Every level that's added to another cue is reported, and just once.
  claim if succeeds {
    every at, cue in old list {
      if not names(request, cue) and moved(old list, at, list, request) is some(now) {
        is_reported(cue, list[now], result)
      }
    }
  }

  claim if succeeds { has_rising_channels(result) }

  // Only an absolute level can bring a channel into use.
  if request.action is :set(named, :absolute(_), _) | :trace(named, :absolute(_)) {
    used.extend(named)
  }

  match request.action {
    :set(channels, setting, reach) => {
      (first, last) = find_run(list, request)
      change_all(edit list, first, last, channels, :set(setting), reach, used)
    }
    :trace(channels, setting) => {
      at = find(list, request.first)
      trace_all(edit list, at, channels, setting, used)
    }
    :clear(channels, reach) => {
      (first, last) = find_run(list, request)
      if not records_any(list, first, last, channels) { fail Refusal.not_recorded(channels) }
      change_all(edit list, first, last, channels, :remove, reach, used)
    }
    :insert(label) => {
      at = list.find_where(cue => cue.number >= request.first) else list.size
      if at < list.size and list[at].number == request.first { fail Refusal.cue_exists }
      insert(edit list, at, request.first, label)
      []
    }
    :delete(reach) => {
      (first, last) = find_run(list, request)
      delete(edit list, first, last, reach, used)
    }
    :block | :unblock => {
      at = find(list, request.first)
      list[at].is_block = request.action is :block
      []
    }
  }
}

fn find(list: [Cue], number: CueNumber) -> Size {
  list.find_where(cue => cue.number == number) else fail Refusal.no_such_cue(number)
}

fn find_run(list: [Cue], request: Edit) -> (Size, Size) {
  proved require in_order(list)
  claim succeeds == (has_cue(list, request.first) and has_cue(list, request.last))
  claim if succeeds { is_run(list, result.0, result.1, request) }

  first = find(list, request.first)
  (first, first + find(list[first..], request.last))
}

fn records_any(list: [Cue], first: Size, last: Size, channels: [Channel]) -> Bool {
  require first <= last < list.size

  list[first..last + 1].any(cue => channels.any(channel => cue.levels.has(channel)))
}

// The new cue records nothing, so it looks like the one before it.
fn insert(edit list: List<Cue>, at: Size, number: CueNumber, label: Str) {
  require at <= list.size
  claim every i in 0..list.size {
    every channel: Channel {
      level_in(list, i, channel) == level_in(old list, if i < at { i } else { i - 1 }, channel)
    }
  }

  list.insert(at, Cue { number, label })
}

// Clearing the run's levels protects the later cues as any other edit would. The empty cues can
// then go without changing any look.
fn delete(
  edit list: List<Cue>,
  first: Size,
  last: Size,
  reach: Reach,
  used: Set<Channel>,
) -> List<Addition> {
  require first <= last < list.size
  proved require covers(used, list)

  // allow(slow-guard): checking that the channels rise costs less than sorting them did.
  additions =
    change_all(edit list, first, last, cues.channels(list[first..last + 1]), :remove, reach, used)
  remove_empty(edit list, first, last)
  additions
}

// Changing one channel leaves the others alone, so each is changed as if it were the only one.
fn change_all(
  edit list: List<Cue>,
  first: Size,
  last: Size,
  channels: Channels,
  change: Change,
  reach: Reach,
  used: Set<Channel>,
) -> List<Addition> {
  require first <= last < list.size
  proved require covers(used, list)
  proved require if change is :set(:absolute(_)) {
    every channel in channels { used.has(channel) }
  }

  claim covers(used, list)
  claim only_edits(old list, list, first, last, reach)
  claim is_changed(old list, list, first, last, channels, change, reach)
  claim are_additions(result, old list, list, first, last, reach)

  var additions = List<Addition>()
  for done, channel in channels {
    invariant covers(used, list)
    invariant only_edits(old list, list, first, last, reach)
    invariant is_changed(old list, list, first, last, channels[..done], change, reach)
    invariant are_additions(additions, old list, list, first, last, reach)
    invariant every addition in additions {
      every left in channels[done..] { addition.channel < left }
    }

    if used.has(channel) {
      additions.append(change_channel(edit list, first, last, channel, change, reach))
    }
  }

  additions
}

// Whether these channels have the change, as far as it's meant to show, and the rest are as they
// were.
spec fn is_changed(
  before: [Cue],
  after: [Cue],
  first: Int,
  last: Int,
  channels: [Channel],
  change: Change,
  reach: Reach,
) -> Bool {
  before.size == after.size and every i in 0..before.size {
    every channel: Channel {
      if channels.has(channel) {
        (not first <= i <= last
            or after[i].levels.has(channel)
              == levels.records_after(before, first, i, channel, change))
          and level_in(after, i, channel)
            == if reaches(before, first, last, i, channel, reach) {
              levels.shown_after(before, first, i, channel, change)
            } else {
              level_in(before, i, channel)
            }
      } else {
        after[i].levels.get(channel) == before[i].levels.get(channel)
          and level_in(after, i, channel) == level_in(before, i, channel)
      }
    }
  }
}

// Whether the lists differ only as edits to the levels of the run may make them.
spec fn only_edits(before: [Cue], after: [Cue], first: Int, last: Int, reach: Reach) -> Bool {
  levels.same_headings(before, after) and every i in 0..before.size {
    first <= i <= last or every channel: Channel {
      (not before[i].levels.has(channel)
          or after[i].levels.get(channel) == before[i].levels.get(channel))
        and ((i > last and reach is :tracking and not before[i].is_block)
          or level_in(after, i, channel) == level_in(before, i, channel))
    }
  }
}

// Whether these are just the levels that edits to the run added to other cues, and each is needed.
spec fn are_additions(
  additions: [Addition],
  before: [Cue],
  after: [Cue],
  first: Int,
  last: Int,
  reach: Reach,
) -> Bool {
  before.size == after.size
    and has_rising_channels(additions)
    and every i in 0..before.size {
      first <= i <= last or is_reported(before[i], after[i], additions)
    }
    and every addition in additions {
      (addition.purpose is :keep_block or reach is :cue_only)
        and any i in last + 1..before.size { is_needed(addition, before, i, after, i) }
    }
}

fn remove_empty(edit list: List<Cue>, first: Size, last: Size) {
  require first <= last < list.size
  proved require every i in first..=last {
    every channel: Channel { not list[i].levels.has(channel) }
  }

  claim every i in 0..list.size {
    was_at = if i < first { i } else { i + (last - first + 1) }
    every channel: Channel {
      level_in(list, i, channel) == level_in(old list, was_at, channel)
    }
  }

  list.remove_range(first, last + 1)
}

fn change_channel(
  edit list: List<Cue>,
  first: Size,
  last: Size,
  channel: Channel,
  change: Change,
  reach: Reach,
) -> List<Addition> {
  require first <= last < list.size
  claim are_additions(result, old list, list, first, last, reach)

  held = levels.change_run(edit list, first, last, channel, change, reach) else return []
  cue = list[held]
  purpose: Purpose = if cue.is_block { :keep_block } else { :restore }
  [Addition { cue: cue.number, purpose, channel, level: cue.levels[channel] }]
}

// Each channel has its own source, and tracing one leaves the others alone.
fn trace_all(
  edit list: List<Cue>,
  at: Size,
  channels: Channels,
  setting: Setting,
  used: Set<Channel>,
) -> List<Addition> {
  require at < list.size
  proved require covers(used, list)
  proved require if setting is :absolute(_) {
    every channel in channels { used.has(channel) }
  }

  claim covers(used, list)
  claim is_traced(old list, list, at, channels, setting)
  claim are_traced_additions(result, old list, list, at, setting)
  claim if setting is :relative(offset) { only_nudges(old list, list, offset) }

  var additions = List<Addition>()
  for done, channel in channels {
    invariant covers(used, list)
    invariant is_traced(old list, list, at, channels[..done], setting)
    invariant are_traced_additions(additions, old list, list, at, setting)
    invariant every addition in additions {
      every left in channels[done..] { addition.channel < left }
    }

    additions.append(trace_channel(edit list, at, channel, setting, used))
  }

  additions
}

// Whether these channels have been traced from the cue at `at`, and the rest are as they were.
spec fn is_traced(
  before: [Cue],
  after: [Cue],
  at: Int,
  channels: [Channel],
  setting: Setting,
) -> Bool {
  levels.same_headings(before, after) and every i in 0..before.size {
    every channel: Channel {
      if channels.has(channel) {
        level_in(after, i, channel) == shown_traced(before, at, i, channel, setting)
          and if i <= at {
            after[i].levels.has(channel) == records_traced(before, at, i, channel, setting)
          } else {
            after[i].levels.has(channel) or not before[i].levels.has(channel)
          }
      } else {
        after[i].levels.get(channel) == before[i].levels.get(channel)
          and level_in(after, i, channel) == level_in(before, i, channel)
      }
    }
  }
}

// Whether these have every level that traces added to other cues, and each is needed.
spec fn are_traced_additions(
  additions: [Addition],
  before: [Cue],
  after: [Cue],
  at: Int,
  setting: Setting,
) -> Bool {
  before.size == after.size
    and has_rising_channels(additions)
    and every i in 0..before.size { i == at or is_reported(before[i], after[i], additions) }
    and every addition in additions {
      is_start(addition, before, after, at, setting)
        or (addition.purpose is :keep_block
          and any i in at + 1..before.size { is_needed(addition, before, i, after, i) })
    }
}

// A trace is an ordinary change to the run from where it starts to the cue at `at`.
fn trace_channel(
  edit list: List<Cue>,
  at: Size,
  channel: Channel,
  setting: Setting,
  used: Set<Channel>,
) -> List<Addition> {
  require at < list.size
  proved require covers(used, list), used.has(channel) or setting is :relative(_)
  claim covers(used, list)
  claim is_traced(old list, list, at, [channel], setting)
  claim are_traced_additions(result, old list, list, at, setting)
  claim every addition in result { addition.channel == channel }

  if not used.has(channel) { return [] }

  first = levels.start_of_trace(list, at, channel, setting) else return []
  stops_short = not list[first].levels.has(channel) and levels.tracked_level(list, at, channel) != 0
  additions = change_channel(edit list, first, at, channel, :set(setting), :tracking)
  if not stops_short { return additions }

  cue = list[first]
  addition = Addition {
    cue: cue.number,
    purpose: :start_after_block,
    channel,
    level: cue.levels[channel],
  }

  [addition] + additions
}
