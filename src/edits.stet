// The edits that a designer can make, and what each promises about the other cues.
import ./cues { Channel, Channels, Cue, CueNumber, Level, in_order, level_in }
import ./levels { Reach, reaches }

pub type Action =
  | set(Channels, Level, Reach)
  | clear(Channels, Reach)
  | insert(label: Text)
  | delete(Reach)
  | block
  | unblock

pub data Edit { cue: CueNumber, action: Action }
pub type Refusal = no_such_cue | cue_exists | not_recorded(Channels)

// A level that an edit added to a later cue, so that the cue looks as it did.
pub data Hold { cue: CueNumber, is_block: Bool, channel: Channel, level: Level }

// Whether the edit has to leave this cue looking as it did.
pub spec fn is_protected(cue: Cue, request: Edit) -> Bool {
  cue.number < request.cue or match request.action {
    :set(_, _, reach) | :clear(_, reach) | :delete(reach) => {
      cue.number != request.cue and (cue.is_block or reach is :cue_only)
    }
    :insert(_) | :block | :unblock => true
  }
}

// Whether the cue at `at` in `before` is at `now` in `after`, with all that the edit has to leave.
spec fn is_kept(before: [Cue], at: Int, after: [Cue], now: Int, request: Edit) -> Bool {
  0 <= at < before.size
    and 0 <= now < after.size
    and after[now].number == before[at].number
    and after[now].label == before[at].label
    and (not is_protected(before[at], request) or every channel: Channel {
      level_in(after, now, channel) == level_in(before, at, channel)
    })
    and (before[at].number == request.cue
      or (after[now].is_block == before[at].is_block
        and every channel, level in before[at].levels { after[now].levels.get(channel) == level }))
}

// Where the cue that was at `at` is after the edit, or none if it's the one that's deleted.
spec fn moved(cue: Cue, at: Int, request: Edit) -> Int? {
  if request.action is :insert(_) and cue.number > request.cue { return at + 1 }
  if request.action is not :delete(_) or cue.number < request.cue { return at }
  if cue.number > request.cue { at - 1 } else { none }
}

// Whether `now` is what an edit makes of the cue that it names, if it doesn't insert or delete it.
spec fn is_edited(was: Cue, now: Cue, action: Action) -> Bool {
  now.is_block == (action is :block or (was.is_block and action is not :unblock))
    and every channel: Channel {
      match action {
        :set(named, level, _) if named.has(channel) => now.levels.get(channel) == level
        :clear(named, _) if named.has(channel) => not now.levels.has(channel)
        else => now.levels.get(channel) == was.levels.get(channel)
      }
    }
}

// Whether the cue at `at` is as a new one should be.
spec fn is_new(list: [Cue], at: Int, label: Str) -> Bool {
  0 <= at < list.size
    and list[at].label == label
    and not list[at].is_block
    and every channel: Channel {
      not list[at].levels.has(channel)
        and level_in(list, at, channel) == level_in(list, at - 1, channel)
    }
}

// The level that the cue at `other` should show, once the action is done to the cue at `at`. Where
// a level is removed, the one from the cue before shows through.
spec fn level_after(list: [Cue], at: Int, action: Action, other: Int, channel: Channel) -> Int {
  inherited = level_in(list, at - 1, channel)
  match action {
    :set(named, level, reach) if named.has(channel) and reaches(list, at, other, channel, reach) =>
      level
    :clear(named, reach) if named.has(channel) and reaches(list, at, other, channel, reach) =>
      inherited
    :delete(reach) if reaches(list, at, other, channel, reach) => inherited
    else => level_in(list, other, channel)
  }
}

spec fn is_carried(before: [Cue], after: [Cue], at: Int, request: Edit) -> Bool {
  every other, cue in before {
    if moved(cue, other, request) is some(now) {
      every channel: Channel {
        level_in(after, now, channel) == level_after(before, at, request.action, other, channel)
      }
    }
  }
}

// Whether the hold is a level that the cue at `at` in `before` didn't have, and without which that
// cue, at `now` in `after`, wouldn't look as it did.
spec fn is_needed(hold: Hold, before: [Cue], at: Int, after: [Cue], now: Int) -> Bool {
  0 <= at < before.size
    and 0 <= now < after.size
    and hold.cue == before[at].number
    and hold.is_block == before[at].is_block
    and not before[at].levels.has(hold.channel)
    and after[now].levels.get(hold.channel) == hold.level
    and hold.level == level_in(before, at, hold.channel)
    and hold.level != level_in(after, now - 1, hold.channel)
}

// Whether the holds have every level that the cue has gained.
spec fn is_reported(was: Cue, now: Cue, holds: [Hold]) -> Bool {
  every channel: Channel {
    was.levels.has(channel)
      or not now.levels.has(channel)
      or any hold in holds { hold.cue == was.number and hold.channel == channel }
  }
}

spec fn has_rising_channels(holds: [Hold]) -> Bool {
  every later in 0..holds.size {
    every earlier in 0..later { holds[earlier].channel < holds[later].channel }
  }
}

spec fn is_allowed(list: [Cue], request: Edit) -> Bool {
  match request.action {
    :clear(channels, _) => any cue in list {
      cue.number == request.cue and any channel in channels { cue.levels.has(channel) }
    }
    :insert(_) => every cue in list { cue.number != request.cue }
    :set(_, _, _) | :delete(_) | :block | :unblock => any cue in list { cue.number == request.cue }
  }
}

pub fn apply(edit list: List<Cue>, request: Edit) -> List<Hold> {
  proved require in_order(list)
  claim in_order(list)
  claim succeeds == is_allowed(old list, request)
  claim if fails { identical(list, old list) }
  claim if succeeds {
    every at, cue in old list {
      if moved(cue, at, request) is some(now) { is_kept(old list, at, list, now, request) }
    }
  }

  // The cue that's named gets what was asked for, and nothing else.
  claim if succeeds and request.action is not :delete(_) {
    every at, cue in old list {
      if cue.number == request.cue { is_edited(cue, list[at], request.action) }
    }
  }

  claim if succeeds and request.action is :insert(label) {
    any at, cue in list { cue.number == request.cue and is_new(list, at, label) }
  }

  claim if succeeds and request.action is :delete(_) {
    every cue in list { cue.number != request.cue }
  }

  // No other cue appears.
  claim if succeeds {
    list.size
      == (old list).size + match request.action {
        :insert(_) => 1
        :delete(_) => -1
        else => 0
      }
  }

  // A set, a clear or a delete shows as far as it's meant to, and no further.
  claim if succeeds {
    every at, cue in old list {
      if cue.number == request.cue { is_carried(old list, list, at, request) }
    }
  }

  // Each hold that's reported is a level that was added, to a later cue that has to keep its look
  // and wouldn't without it.
  claim if succeeds {
    every hold in result {
      any at, cue in old list {
        cue.number > request.cue
          and is_protected(cue, request)
          and moved(cue, at, request) is some(now)
          and is_needed(hold, old list, at, list, now)
      }
    }
  }

  // Every level that's added to another cue is reported, and just once.
  claim if succeeds {
    every at, cue in old list {
      if cue.number != request.cue and moved(cue, at, request) is some(now) {
        is_reported(cue, list[now], result)
      }
    }
  }

  claim if succeeds { has_rising_channels(result) }

  match request.action {
    :set(channels, level, reach) =>
      change_all(edit list, find(list, request.cue), channels, level, reach)
    :clear(channels, reach) => {
      at = find(list, request.cue)
      is_recorded = channels.any(channel => list[at].levels.has(channel))
      if not is_recorded { fail Refusal.not_recorded(channels) }
      change_all(edit list, at, channels, none, reach)
    }
    :insert(label) => {
      at = list.find_where(cue => cue.number >= request.cue) else list.size
      if at < list.size and list[at].number == request.cue { fail Refusal.cue_exists }
      insert(edit list, at, request.cue, label)
      []
    }
    :delete(reach) => delete(edit list, find(list, request.cue), reach)
    :block | :unblock => {
      at = find(list, request.cue)
      list[at].is_block = request.action is :block
      []
    }
  }
}

fn find(list: [Cue], number: CueNumber) -> Size {
  list.find_where(cue => cue.number == number) else fail Refusal.no_such_cue
}

// The new cue records nothing, so it looks like the one before it.
fn insert(edit list: List<Cue>, at: Size, number: CueNumber, label: Str) {
  require at <= list.size
  claim every i in 0..list.size {
    every channel: Channel {
      level_in(list, i, channel) == level_in(old list, if i < at { i } else { i - 1 }, channel)
    }
  }

  list.insert(at, Cue { number, label })
}

// Clearing the cue's levels protects the later cues as any other edit would. The empty cue can then
// go without changing any look.
fn delete(edit list: List<Cue>, at: Size, reach: Reach) -> List<Hold> {
  require at < list.size

  holds = change_all(edit list, at, list[at].levels.keys().sorted(), none, reach)
  remove_empty(edit list, at)
  holds
}

// Changing one channel leaves the others alone, so each is changed as if it were the only one.
fn change_all(
  edit list: List<Cue>,
  at: Size,
  channels: Channels,
  level: Level?,
  reach: Reach,
) -> List<Hold> {
  require at < list.size
  claim only_edits(old list, list, at, reach)
  claim is_changed(old list, list, at, channels, level, reach)
  claim are_holds(result, old list, list, at, reach)

  var holds = List<Hold>()
  for done, channel in channels {
    invariant only_edits(old list, list, at, reach)
    invariant is_changed(old list, list, at, channels[..done], level, reach)
    invariant are_holds(holds, old list, list, at, reach)
    invariant every hold in holds {
      every left in channels[done..] { hold.channel < left }
    }

    holds.append(change(edit list, at, channel, level, reach))
  }

  holds
}

// Whether these channels have the level, as far as it's meant to show, and the rest are as they
// were.
spec fn is_changed(
  before: [Cue],
  after: [Cue],
  at: Int,
  channels: [Channel],
  level: Level?,
  reach: Reach,
) -> Bool {
  before.size == after.size and every i in 0..before.size {
    every channel: Channel {
      if channels.has(channel) {
        (i != at or after[i].levels.get(channel) == level)
          and level_in(after, i, channel)
            == if reaches(before, at, i, channel, reach) {
              level else level_in(before, at - 1, channel)
            } else {
              level_in(before, i, channel)
            }
      } else {
        after[i].levels.get(channel) == before[i].levels.get(channel)
          and level_in(after, i, channel) == level_in(before, i, channel)
      }
    }
  }
}

// Whether the lists differ only as edits to the levels of the cue at `at` may make them.
spec fn only_edits(before: [Cue], after: [Cue], at: Int, reach: Reach) -> Bool {
  levels.same_headings(before, after) and every i in 0..before.size {
    i == at or every channel: Channel {
      (not before[i].levels.has(channel)
          or after[i].levels.get(channel) == before[i].levels.get(channel))
        and ((i > at and reach is :tracking and not before[i].is_block)
          or level_in(after, i, channel) == level_in(before, i, channel))
    }
  }
}

// Whether these are just the levels that edits to the cue at `at` added to other cues, and each is
// needed.
spec fn are_holds(holds: [Hold], before: [Cue], after: [Cue], at: Int, reach: Reach) -> Bool {
  before.size == after.size
    and has_rising_channels(holds)
    and every i in 0..before.size { i == at or is_reported(before[i], after[i], holds) }
    and every hold in holds {
      (hold.is_block or reach is :cue_only)
        and any i in at + 1..before.size { is_needed(hold, before, i, after, i) }
    }
}

fn remove_empty(edit list: List<Cue>, at: Size) {
  require at < list.size
  proved require every channel: Channel { not list[at].levels.has(channel) }
  claim every i in 0..list.size {
    every channel: Channel {
      level_in(list, i, channel) == level_in(old list, if i < at { i } else { i + 1 }, channel)
    }
  }

  _ = list.remove(at)
}

fn change(
  edit list: List<Cue>,
  at: Size,
  channel: Channel,
  level: Level?,
  reach: Reach,
) -> List<Hold> {
  require at < list.size
  claim are_holds(result, old list, list, at, reach)

  held = levels.change(edit list, at, channel, level, reach) else return []
  cue = list[held]
  [Hold { cue: cue.number, is_block: cue.is_block, channel, level: cue.levels[channel] }]
}
