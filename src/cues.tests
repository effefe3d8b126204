fn three_cues() -> List<Cue> {
  [
    Cue { number: 1, levels: Map.of_pairs([(7, 50), (2, 100)]) },
    Cue { number: 2, is_block: true },
    Cue { number: 3, levels: Map.of_pairs([(7, 0), (4, 30)]) },
  ]
}

test "a level carries forward, even into a block, until a later cue sets it again" {
  cues = three_cues()
  var look: Look = Map()
  play(edit look, cues, 0)
  play(edit look, cues, 1)
  expect look.get(7) == Tracked { level: 50, source: 0 }
  expect look.get(4) is none

  play(edit look, cues, 2)
  expect look.get(7) == Tracked { level: 0, source: 2 }
  expect look.get(2) == Tracked { level: 100, source: 0 }
}

expect channels(three_cues()) == [2, 4, 7]
expect number_text(0) == "0"
expect number_text(100) == "100"
expect number_text(2.05) == "2.05"
