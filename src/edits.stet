// The edits that a designer can make, and the code that makes them. The terms in the claims are
// defined in edits/promises.stet for `apply`, and in edits/proof.stet for its helpers.
import ./cues { Channel, Channels, Cue, CueNumber, Level, covers, in_order, level_in }
import ./levels { Change, Reach, Setting, new_level, reaches, reaches_back }

part edits/promises, edits/proof

pub type Action =
  | set(Channels, Setting, Reach)
  | trace(Channels, Setting)  // This is a set that changes each channel at its source.
  | clear(Channels, Reach)
  | insert(label: Text)
  | delete(Reach)
  | block
  | unblock

// An edit names the run of cues from `first` to `last`, which is often just one cue.
pub data Edit { first: CueNumber, last: CueNumber, action: Action }
  where first == last or (first < last and action is :set(_, _, _) | :clear(_, _) | :delete(_))

pub type Refusal = no_such_cue(CueNumber) | cue_exists | not_recorded(Channels)

pub type Purpose = keep_block | restore | start_after_block

// A level that an edit added to a later cue, so that the cue looks as it did, or that a trace added
// to the cue after a block, so that the block does.
pub data Addition { cue: CueNumber, purpose: Purpose, channel: Channel, level: Level }

// How each of an edit's channels is changed: in the named run, or from its source on.
type Method = direct(Change, Reach) | traced(Setting)

// Makes the edit, and returns the levels that it had to add to protect other cues.
// `used` has every channel that the list records, so an edit needn't search the cues for any other.
pub fn apply(edit list: List<Cue>, request: Edit, edit used: Set<Channel>) -> List<Addition> {
  proved require in_order(list), covers(used, list)
  claim in_order(list) and covers(used, list)
  claim succeeds == is_allowed(old list, request)
  claim if fails { identical(list, old list) }
  claim if succeeds { keeps_cues(old list, list, request) }
  claim if succeeds { edits_named_cues(old list, list, request) }
  claim if succeeds { keeps_tracking(old list, list, request) }
  claim if succeeds { bounds_relative_change(old list, list, request) }
  claim if succeeds { leaves_off_channels(old list, list, request) }
  claim if succeeds { matches_untraced_edit(old list, list, request) }
  claim if succeeds { confines_trace(old list, list, request) }
  claim if succeeds { inserts_new_cue(list, request) }
  claim if succeeds { deletes_named_cues(list, request) }
  claim if succeeds { adds_no_other_cue(old list, list, request) }
  claim if succeeds { carries_forward(old list, list, request) }
  claim if succeeds { reports_only_needed_levels(old list, list, request, result) }
  claim if succeeds { reports_every_added_level(old list, list, request, result) }
  claim if succeeds { has_rising_channels(result) }

  // Only an absolute level can bring a channel into use.
  if request.action is :set(named, :absolute(_), _) | :trace(named, :absolute(_)) {
    used.extend(named)
  }

  match request.action {
    :set(channels, setting, reach) => {
      (first, last) = find_run(list, request)
      change_all(edit list, first, last, channels, :direct(:set(setting), reach), used)
    }
    :trace(channels, setting) => {
      at = find(list, request.first)
      change_all(edit list, at, at, channels, :traced(setting), used)
    }
    :clear(channels, reach) => {
      (first, last) = find_run(list, request)
      if not records_any(list, first, last, channels) { fail Refusal.not_recorded(channels) }
      change_all(edit list, first, last, channels, :direct(:remove, reach), used)
    }
    :insert(label) => {
      at = list.find_where(cue => cue.number >= request.first) else list.size
      if at < list.size and list[at].number == request.first { fail Refusal.cue_exists }
      insert(edit list, at, request.first, label)
      []
    }
    :delete(reach) => {
      (first, last) = find_run(list, request)
      delete(edit list, first, last, reach, used)
    }
    :block | :unblock => {
      at = find(list, request.first)
      list[at].is_block = request.action is :block
      []
    }
  }
}

fn find(list: [Cue], number: CueNumber) -> Size {
  list.find_where(cue => cue.number == number) else fail Refusal.no_such_cue(number)
}

fn find_run(list: [Cue], request: Edit) -> (Size, Size) {
  proved require in_order(list)
  claim succeeds == (has_cue(list, request.first) and has_cue(list, request.last))
  claim if succeeds { is_run(list, result.0, result.1, request) }

  first = find(list, request.first)
  (first, first + find(list[first..], request.last))
}

fn records_any(list: [Cue], first: Size, last: Size, channels: [Channel]) -> Bool {
  require first <= last < list.size

  list[first..last + 1].any(cue => channels.any(channel => cue.levels.has(channel)))
}

// The new cue records nothing, so it looks like the one before it.
fn insert(edit list: List<Cue>, at: Size, number: CueNumber, label: Str) {
  require at <= list.size
  claim every i in 0..list.size {
    every channel: Channel {
      level_in(list, i, channel) == level_in(old list, if i < at { i } else { i - 1 }, channel)
    }
  }

  list.insert(at, Cue { number, label })
}

// Clearing the run's levels protects the later cues as any other edit would. The empty cues can
// then go without changing any look.
fn delete(
  edit list: List<Cue>,
  first: Size,
  last: Size,
  reach: Reach,
  used: Set<Channel>,
) -> List<Addition> {
  require first <= last < list.size
  proved require covers(used, list)

  recorded = cues.channels(list[first..last + 1])

  // allow(slow-guard): checking that the channels rise costs less than sorting them did.
  additions = change_all(edit list, first, last, recorded, :direct(:remove, reach), used)
  remove_empty(edit list, first, last)
  additions
}

fn remove_empty(edit list: List<Cue>, first: Size, last: Size) {
  require first <= last < list.size
  proved require every i in first..=last {
    every channel: Channel { not list[i].levels.has(channel) }
  }

  claim every i in 0..list.size {
    was_at = if i < first { i } else { i + (last - first + 1) }
    every channel: Channel {
      level_in(list, i, channel) == level_in(old list, was_at, channel)
    }
  }

  list.remove_range(first, last + 1)
}

// Changing one channel leaves the others alone, so each is changed as if it were the only one.
fn change_all(
  edit list: List<Cue>,
  first: Size,
  last: Size,
  channels: Channels,
  method: Method,
  used: Set<Channel>,
) -> List<Addition> {
  require first <= last < list.size
  proved require covers(used, list), can_skip_unused(used, channels, method)
  claim covers(used, list)
  claim is_done(old list, list, first, last, channels, method)
  claim are_reported(result, old list, list, first, last, method)
  claim if method is :traced(:relative(offset)) { only_nudges(old list, list, offset) } by {
    trace_only_nudges(old list, list, first, last, channels, method)
  }

  var additions = List<Addition>()
  for done, channel in channels {
    invariant covers(used, list)
    invariant is_done(old list, list, first, last, channels[..done], method)
    invariant are_reported(additions, old list, list, first, last, method)
    invariant every addition in additions {
      every left in channels[done..] { addition.channel < left }
    }

    if not used.has(channel) {
      proof unused_is_done(list, first, last, channel, method)
      proof next_is_done(old list, list, list, first, last, channels, done, method)
      continue
    }

    spec so_far = list
    added = match method {
      :direct(change, reach) => change_channel(edit list, first, last, channel, change, reach)
      :traced(setting) => trace_channel(edit list, last, channel, setting)
    }

    proof next_is_done(old list, so_far, list, first, last, channels, done, method)
    proof next_is_reported(old list, so_far, list, first, last, channel, method, additions, added)
    additions.append(added)
  }

  additions
}

// Changes one channel in the run, and reports any level that a later cue needed to keep its look.
fn change_channel(
  edit list: List<Cue>,
  first: Size,
  last: Size,
  channel: Channel,
  change: Change,
  reach: Reach,
) -> List<Addition> {
  require first <= last < list.size
  claim only_edits(old list, list, first, last, reach)
  claim is_changed(old list, list, first, last, [channel], change, reach)
  claim are_additions(result, old list, list, first, last, reach)
  claim every addition in result { addition.channel == channel }

  held = levels.change_run(edit list, first, last, channel, change, reach) else return []
  cue = list[held]
  purpose: Purpose = if cue.is_block { :keep_block } else { :restore }
  [Addition { cue: cue.number, purpose, channel, level: cue.levels[channel] }]
}

// A trace is an ordinary change to the run from where it starts to the cue at `at`.
fn trace_channel(
  edit list: List<Cue>,
  at: Size,
  channel: Channel,
  setting: Setting,
) -> List<Addition> {
  require at < list.size
  claim is_traced(old list, list, at, [channel], setting)
  claim are_traced_additions(result, old list, list, at, setting)
  claim every addition in result { addition.channel == channel }

  first = levels.start_of_trace(list, at, channel, setting) else return []
  stops_short = not list[first].levels.has(channel) and levels.tracked_level(list, at, channel) != 0
  additions = change_channel(edit list, first, at, channel, :set(setting), :tracking)
  if not stops_short { return additions }

  cue = list[first]
  addition = Addition {
    cue: cue.number,
    purpose: :start_after_block,
    channel,
    level: cue.levels[channel],
  }

  [addition] + additions
}
