// The edits that a designer can make, and what each promises about the other cues.
import ./cues { Channel, Cue, CueNumber, Level, in_order, level_in }
import ./levels { Reach }

pub type Action = set(Channel, Level, Reach) | clear(Channel, Reach) | block | unblock
pub data Edit { cue: CueNumber, action: Action }
pub type Refusal = no_such_cue | not_recorded(Channel)

// A level that an edit added to a later cue, so that the cue looks as it did.
pub data Hold { cue: CueNumber, is_block: Bool, channel: Channel, level: Level }

// Whether the edit has to leave this cue looking as it did.
spec fn is_protected(cue: Cue, request: Edit) -> Bool {
  cue.number < request.cue or match request.action {
    :set(_, _, reach) | :clear(_, reach) => {
      cue.number != request.cue and (cue.is_block or reach is :cue_only)
    }
    :block | :unblock => true
  }
}

// Whether the cue at `at` in `before` is at `now` in `after`, with all that the edit has to leave.
spec fn is_kept(before: [Cue], at: Int, after: [Cue], now: Int, request: Edit) -> Bool {
  0 <= at < before.size
    and 0 <= now < after.size
    and after[now].number == before[at].number
    and (not is_protected(before[at], request) or every channel: Channel {
      level_in(after, now, channel) == level_in(before, at, channel)
    })
    and (before[at].number == request.cue
      or (after[now].is_block == before[at].is_block
        and every channel, level in before[at].levels { after[now].levels.get(channel) == level }))
}

spec fn is_allowed(list: [Cue], request: Edit) -> Bool {
  match request.action {
    :clear(channel, _) => any cue in list { cue.number == request.cue and cue.levels.has(channel) }
    :set(_, _, _) | :block | :unblock => any cue in list { cue.number == request.cue }
  }
}

pub fn apply(edit list: List<Cue>, request: Edit) -> List<Hold> {
  proved require in_order(list)
  claim in_order(list)
  claim succeeds == is_allowed(old list, request)
  claim if fails { identical(list, old list) }
  claim if succeeds {
    every at in 0..(old list).size { is_kept(old list, at, list, at, request) }
  }

  at = list.find_where(cue => cue.number == request.cue) else fail Refusal.no_such_cue
  match request.action {
    :set(channel, level, reach) => change(edit list, at, channel, level, reach)
    :clear(channel, reach) => {
      if not list[at].levels.has(channel) { fail Refusal.not_recorded(channel) }
      change(edit list, at, channel, none, reach)
    }
    :block | :unblock => {
      list[at].is_block = request.action is :block
      []
    }
  }
}

fn change(
  edit list: List<Cue>,
  at: Size,
  channel: Channel,
  level: Level?,
  reach: Reach,
) -> List<Hold> {
  require at < list.size

  held = levels.change(edit list, at, channel, level, reach) else return []
  cue = list[held]
  [Hold { cue: cue.number, is_block: cue.is_block, channel, level: cue.levels[channel] }]
}
