// Cues, and how levels track from one cue to the next.

// Three places leave room to insert cues between others, as in 2, 2.5 and 2.55.
pub type Thousandths = Decimal(3)
pub type CueNumber = Thousandths where it >= 0
pub type Channel = Int where it >= 1
pub type Channels = List<Channel> where every i in 1..it.size { it[i - 1] < it[i] }
pub type Level = Int where 0 <= it <= 100  // This is a percentage, and 0 is off.

pub data Cue {
  number: CueNumber,
  label: Text = "",
  is_block: Bool = false,
  levels: Map<Channel, Level> = Map(),  // These are just the levels that this cue records.
}

// Whether the cues' numbers rise, so that no two cues share one.
pub spec fn in_order(cues: [Cue]) -> Bool {
  every later in 0..cues.size {
    every earlier in 0..later { cues[earlier].number < cues[later].number }
  }
}

// What tracking means: a cue has the level that it records, or else the level of the cue before it.
// Before the first cue, every channel is off.
pub spec fn level_in(cues: [Cue], at: Int, channel: Channel) -> Int {
  if at < 0 or at >= cues.size { return 0 }
  cues[at].levels.get(channel) else level_in(cues, at - 1, channel)
}

// A channel's level in some cue, and the position of the cue that recorded it.
pub data Tracked { level: Level, source: Size }

// Every channel that has been recorded so far, as the cues are played in order.
pub type Look = Map<Channel, Tracked>

// Whether `source` is the last cue up to `at` that records the channel.
pub spec fn is_source(cues: [Cue], at: Int, channel: Channel, source: Int) -> Bool {
  0 <= source <= at < cues.size
    and cues[source].levels.has(channel)
    and every later in source + 1..=at { not cues[later].levels.has(channel) }
}

// Whether this is the look of the cue at `at`.
pub spec fn is_look(look: Look, cues: [Cue], at: Int) -> Bool {
  -1 <= at < cues.size and every channel: Channel {
    if look.get(channel) is some(tracked) {
      tracked.level == level_in(cues, at, channel) and is_source(cues, at, channel, tracked.source)
    } else {
      level_in(cues, at, channel) == 0
        and every earlier in 0..=at { not cues[earlier].levels.has(channel) }
    }
  }
}

// Turns the look of the cue before `at` into the look of the cue at `at`.
pub fn play(edit look: Look, cues: [Cue], at: Size) {
  require at < cues.size
  proved require is_look(look, cues, at - 1)
  claim is_look(look, cues, at)

  for channel, level in cues[at].levels { look[channel] = Tracked { level, source: at } }
}

// Whether the set has every channel that some cue records. It may have others too.
pub spec fn covers(used: Set<Channel>, cues: [Cue]) -> Bool {
  every cue in cues {
    every channel, _ in cue.levels { used.has(channel) }
  }
}

// Returns every channel that some cue records, in ascending order.
pub fn channels(cues: [Cue]) -> List<Channel> {
  claim every cue in cues {
    every channel, _ in cue.levels { result.has(channel) }
  }

  claim every channel in result {
    any cue in cues { cue.levels.has(channel) }
  }

  claim every i in 1..result.size { result[i - 1] < result[i] }

  var found = Set<Channel>()
  for cue in cues { found.extend(cue.levels.keys()) }

  found.keys().sorted()
}

// Writes a cue's number as a designer would, as in 2 or 2.5.
pub fn number_text(number: CueNumber) -> Text { number.text().without_trailing_zeros() }
