import ./shorthand { read_list }

fn in_cue(number: CueNumber, action: Action) -> Edit {
  Edit { first: number, last: number, action }
}

fn apply_one(edit list: List<Cue>, request: Edit) -> List<Addition> {
  var used = Set.of(cues.channels(list))
  apply(edit list, request, edit used)
}

test "a cue is protected from when it's made a block until it's unblocked" {
  var list = read_list("cue 1; cue 2")
  _ = apply_one(edit list, in_cue(2, :block))
  expect apply_one(edit list, in_cue(1, :set([1], :absolute(70), :tracking)))
    == [Addition { cue: 2, purpose: :keep_block, channel: 1, level: 0 }]

  _ = apply_one(edit list, in_cue(2, :unblock))
  expect apply_one(edit list, in_cue(1, :set([2], :absolute(30), :tracking))).is_empty()
  expect list == read_list("cue 1; 1@70; 2@30; cue 2; 1@0")
}

test "clearing a level for one cue only moves it to the next" {
  var list = read_list("cue 1; 1@50; cue 2")
  expect apply_one(edit list, in_cue(1, :clear([1], :cue_only)))
    == [Addition { cue: 2, purpose: :restore, channel: 1, level: 50 }]
  expect list == read_list("cue 1; cue 2; 1@50")
}

test "an edit that changes no level adds no restoring level" {
  var list = read_list("cue 1; 1@50; cue 2; cue 3; cue 4 block")
  expect apply_one(edit list, in_cue(2, :set([1], :absolute(50), each(Reach.all)))).is_empty()
  expect list == read_list("cue 1; 1@50; cue 2; 1@50; cue 3; cue 4 block")
}

test "later inserts and deletes treat a restoring level as an ordinary one" {
  var list = read_list("cue 1; 1@50; cue 2; cue 3; cue 4")
  _ = apply_one(edit list, in_cue(2, :set([1], :absolute(70), :cue_only)))
  _ = apply_one(edit list, in_cue(2.5, :insert("")))
  expect list == read_list("cue 1; 1@50; cue 2; 1@70; cue 2.5; cue 3; 1@50; cue 4")

  _ = apply_one(edit list, in_cue(3, :delete(:tracking)))
  expect list == read_list("cue 1; 1@50; cue 2; 1@70; cue 2.5; cue 4")
}

test "an edit has to name a cue, or a level, that's there" {
  var list = read_list("cue 1; 1@50; cue 2")
  expect apply_one(edit list, in_cue(1.5, :block)) fails :no_such_cue(_)
  expect apply_one(edit list, in_cue(2, :clear([1], :tracking))) fails :not_recorded([1])
}

test "an inserted cue goes in by its number, and records nothing" {
  var list = read_list("cue 1; 1@50; cue 2 block")
  _ = apply_one(edit list, in_cue(3, :insert("")))
  _ = apply_one(edit list, in_cue(1.5, :insert("Flash")))
  _ = apply_one(edit list, in_cue(0, :insert("")))
  expect list == read_list("cue 0; cue 1; 1@50; cue 1.5: Flash; cue 2 block; cue 3")
  expect apply_one(edit list, in_cue(1.5, :insert(""))) fails :cue_exists
}

test "deleting a cue takes its levels out of the cues up to the next block" {
  var list = read_list("cue 1; 1@10; cue 2; 2@60; 1@50; 3@5; cue 3; 3@9; cue 4 block")
  expect apply_one(edit list, in_cue(2, :delete(:tracking))) == [
    Addition { cue: 4, purpose: :keep_block, channel: 1, level: 50 },
    Addition { cue: 4, purpose: :keep_block, channel: 2, level: 60 },
  ]
  expect list == read_list("cue 1; 1@10; cue 3; 3@9; cue 4 block; 1@50; 2@60")
}

test "deleting a cue only gives the next one the levels that it needs" {
  var list = read_list("cue 1; 1@10; cue 2; 1@10; 2@60; 3@5; cue 3; 3@9")
  _ = apply_one(edit list, in_cue(2, :delete(:cue_only)))
  expect list == read_list("cue 1; 1@10; cue 3; 2@60; 3@9")
}

test "the last remaining cue can be deleted, even if it's a block" {
  var list = read_list("cue 1 block; 1@10")
  _ = apply_one(edit list, in_cue(1, :delete(each(Reach.all))))
  expect list.is_empty()
}

test "each channel of a list stops at its own place, and is reported in rising order" {
  var list = read_list("cue 1; 3@70; cue 2; 2@5; cue 3 block")
  expect apply_one(edit list, in_cue(1, :set([1, 2, 3, 4], :absolute(70), :tracking))) == [
    Addition { cue: 3, purpose: :keep_block, channel: 1, level: 0 },
    Addition { cue: 3, purpose: :keep_block, channel: 4, level: 0 },
  ]
  expect list == read_list("cue 1; 1-4@70; cue 2; 2@5; cue 3 block; 1,4@0")
}

test "clearing a list is only refused if the cue records none of it" {
  var list = read_list("cue 1; 1@50; cue 2; 2,4@30")
  expect apply_one(edit list, in_cue(2, :clear([1, 3], :tracking))) fails :not_recorded([1, 3])
  _ = apply_one(edit list, in_cue(2, :clear([1, 2, 3], :tracking)))
  expect list == read_list("cue 1; 1@50; cue 2; 4@30")
}

test "a cue can be deleted even if it records more channels than a list may name" {
  var list = read_list("cue 1; 1-10000@5; 10001@6; cue 2")
  expect apply_one(edit list, in_cue(1, :delete(:cue_only))).size == 10_001
  expect list == read_list("cue 2; 1-10000@5; 10001@6")
}

test "a run's first cue records the level, and the others only replace their own" {
  var list = read_list("cue 1; 1@20; cue 2; cue 2.5 block; cue 3; 1@60; cue 4; cue 5 block")
  expect apply_one(edit list, Edit {
    first: 2,
    last: 3,
    action: :set([1], :absolute(80), :tracking),
  }) == [Addition { cue: 5, purpose: :keep_block, channel: 1, level: 60 }]

  expect list
    == read_list("cue 1; 1@20; cue 2; 1@80; cue 2.5 block; cue 3; 1@80; cue 4; cue 5 block; 1@60")
}

test "a run that leaves its last cue's level as it was adds no restoring level" {
  var list = read_list("cue 1; 1@30; cue 2; 1@60; cue 3; 1@30; cue 4 block")
  reach = each(Reach.all)
  action: Action = each(:set([1], :absolute(30), reach), :clear([1], reach), :delete(reach))
  expect apply_one(edit list, Edit { first: 2, last: 3, action }).is_empty()
  expect list.last() == read_list("cue 4 block")[0]
}

test "clearing a run is only refused if none of its cues has anything to remove" {
  var list = read_list("cue 1; 1@50; cue 2; cue 3; 2@30; cue 4; cue 5; 1@10")
  expect apply_one(edit list, Edit {
    first: 2,
    last: 4,
    action: :clear([1], :tracking),
  }) fails :not_recorded([1])

  _ = apply_one(edit list, Edit { first: 2, last: 4, action: :clear([1, 2], :tracking) })
  expect list == read_list("cue 1; 1@50; cue 2; cue 3; cue 4; cue 5; 1@10")
}

test "a trace changes each channel at its own source, and then carries forward" {
  var list = read_list("cue 1; 1,2,4@50; cue 2; 2@95; cue 3; 3@5; cue 4; 1@25; cue 5 block")
  expect apply_one(edit list, in_cue(3, :trace([1, 2, 3], :relative(10)))) == [
    Addition { cue: 5, purpose: :keep_block, channel: 2, level: 95 },
    Addition { cue: 5, purpose: :keep_block, channel: 3, level: 5 },
  ]
  expect list == read_list(
    "cue 1; 1@60; 2,4@50; cue 2; 2@100; cue 3; 3@15; cue 4; 1@25; cue 5 block; 2@95; 3@5"
  )
}

test "a channel that's off isn't traced" {
  start = each("cue 1; cue 2", "cue 1; 1@60; cue 2; 1@0", "cue 1; cue 2 block")
  setting: Setting = each(:absolute(80), :absolute(0), :relative(10))
  var traced = read_list("{start}; cue 3; cue 4 block")
  var plain = read_list("{start}; cue 3; cue 4 block")
  expect apply_one(edit traced, in_cue(3, :trace([1], setting)))
    == apply_one(edit plain, in_cue(3, :set([1], setting, :tracking)))
  expect traced == plain
}

test "a trace stops short of the last block that shows the level, even if that's the source" {
  start = each("cue 1; 1@50; cue 2 block; cue 3 block", "cue 1; 1@20; cue 3 block; 1@50")
  var list = read_list("{start}; cue 4; cue 5; cue 6 block")
  expect apply_one(edit list, in_cue(each(4, 5), :trace([1], each(:absolute(60), :relative(10)))))
    == [
      Addition { cue: 4, purpose: :start_after_block, channel: 1, level: 60 },
      Addition { cue: 6, purpose: :keep_block, channel: 1, level: 50 },
    ]
  expect list == read_list("{start}; cue 4; 1@60; cue 5; cue 6 block; 1@50")
}

test "a block doesn't stop a trace if it's the named cue, or comes before the source" {
  var list = read_list("cue 1 block; 1@20; cue 2; 1@50; cue 3; cue 4 block")
  expect apply_one(edit list, in_cue(4, :trace([1], :absolute(70)))).is_empty()
  expect list == read_list("cue 1 block; 1@20; cue 2; 1@70; cue 3; cue 4 block")
}

test "a trace that changes no level records nothing after a block" {
  text = "cue 1; 1@100; cue 2 block; cue 3; cue 4"
  var list = read_list(text)
  expect apply_one(edit list, in_cue(4, :trace([1], each(:absolute(100), :relative(10)))))
    .is_empty()
  expect list == read_list(text)
}

type Lamp = Int where 1 <= it <= 4
type Place = Int where 0 <= it <= 3

data Drawn { is_block: Bool, levels: Map<Lamp, Level> }

test "naming a channel that's off in all the named cues makes no difference to a relative edit" (
  drawn: [Drawn; 4],
  ends: (Place, Place),
  offset: levels.Offset,
  reach: Reach?,  // With none, the edit is traced.
) {
  var text = ""
  for at, cue in drawn {
    text.add("cue {at}{if cue.is_block { " block" } else { "" }};")
    for lamp, level in cue.levels { text.add("{lamp}@{level};") }
  }

  var wide = read_list(text), narrow = read_list(text)
  last = max(ends.0, ends.1)
  first = if reach is none { last } else { min(ends.0, ends.1) }
  var everything = List<Channel>(), lit = List<Channel>()
  for channel in 1..=5 {
    everything.push(channel)
    for at in first..=last {
      if levels.tracked_level(wide, at, channel) != 0 { lit.push_unique(channel) }
    }
  }

  run = (wide[first].number, wide[last].number)
  expect apply_one(edit wide, nudge(run, everything, offset, reach))
    == apply_one(edit narrow, nudge(run, lit, offset, reach))
  expect wide == narrow
}

fn nudge(
  run: (CueNumber, CueNumber),
  channels: Channels,
  offset: levels.Offset,
  reach: Reach?,
) -> Edit {
  action: Action = match reach {
    some(given) => :set(channels, :relative(offset), given)
    none => :trace(channels, :relative(offset))
  }

  Edit { first: run.0, last: run.1, action }
}
