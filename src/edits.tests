import ./cue_file

// Here a semicolon stands for a line break.
fn read(text: Str) -> List<Cue> { cue_file.parse(text.replace(";", "\n")) }

test "a cue is protected from when it's made a block until it's unblocked" {
  var list = read("cue 1; cue 2")
  _ = apply(edit list, Edit { cue: 2, action: :block })
  expect apply(edit list, Edit { cue: 1, action: :set(1, 70, :tracking) })
    == [Hold { cue: 2, is_block: true, channel: 1, level: 0 }]

  _ = apply(edit list, Edit { cue: 2, action: :unblock })
  expect apply(edit list, Edit { cue: 1, action: :set(2, 30, :tracking) }).is_empty()
  expect list == read("cue 1; 1@70; 2@30; cue 2; 1@0")
}

test "clearing a level for one cue only moves it to the next" {
  var list = read("cue 1; 1@50; cue 2")
  expect apply(edit list, Edit { cue: 1, action: :clear(1, :cue_only) })
    == [Hold { cue: 2, is_block: false, channel: 1, level: 50 }]
  expect list == read("cue 1; cue 2; 1@50")
}

test "an edit has to name a cue, or a level, that's there" {
  var list = read("cue 1; 1@50; cue 2")
  expect apply(edit list, Edit { cue: 1.5, action: :block }) fails :no_such_cue
  expect apply(edit list, Edit { cue: 2, action: :clear(1, :tracking) }) fails :not_recorded(1)
}
