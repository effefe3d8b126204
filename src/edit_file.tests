import ./syntax { Mistake }

fn actions(text: Str) -> List<Action> { parse(text).map(entry => entry.request.action) }

expect actions("cue 1 set 5 @ 70\ncue 1 set 5@full cue-only # louder")
  == [:set([5], :absolute(70), :tracking), :set([5], :absolute(100), :cue_only)]

expect actions("cue 1 clear 5\ncue 1 clear 5 cue-only")
  == [:clear([5], :tracking), :clear([5], :cue_only)]

expect actions("cue 1 set 20,1-3 @ 70\ncue 1 clear 5-5,4")
  == [:set([1, 2, 3, 20], :absolute(70), :tracking), :clear([4, 5], :tracking)]

expect actions("cue 1 delete\ncue 1 delete cue-only") == [:delete(:tracking), :delete(:cue_only)]
expect actions("cue 1 insert\ncue 2 insert: Song #2") == [:insert(""), :insert("Song #2")]
expect actions("cue 1 block\ncue 1 unblock") == [:block, :unblock]

test "an edit knows its cue and its line" {
  [entry] = parse("# Notes\n\ncue 2.5 block") else panic("there's one edit")
  expect entry.line.number == 3
  expect entry.request == Edit { first: 2.5, last: 2.5, action: :block }
}

expect parse("cue 2-4.5 delete")[0].request
  == Edit { first: 2, last: 4.5, action: :delete(:tracking) }

expect parse("cue 2-2.0 delete")[0].request == parse("cue 2 delete")[0].request

fn mistake_in(text: Str) -> Text {
  _ = parse(text) catch e { return e.message }
  "no mistake"
}

test "a misspelled cue-only isn't taken for an ordinary edit" {
  expect mistake_in("cue 1 set 5 @ 70 {each("cueonly", "cue only", "only", "cue-only cue-only")}")
    == forms
  expect mistake_in("cue 1 {each("set 5 @ 70", "clear 5", "delete", "block", "unblock")}: cue-only")
    == "only a line that starts a new cue can have a label"
}

test "an incomplete edit is refused" {
  expect mistake_in(each("cue", "cue 1", "cue 1 cue-only", "cue 1 set 5", "5 @ 70", ": x")) == forms
  expect mistake_in("cue cue-only")
    == "expected a cue number such as 2 or 2.125, but found 'cue-only'"
}

test "an edit that changes no level can't be cue-only" {
  expect mistake_in("cue 1 {each("insert", "block", "unblock")} cue-only")
    == "only set, clear and delete can be cue-only"
}

test "an edit that changes no level can't name a run" {
  expect mistake_in("cue {each("1-2", "2-2")} {each("insert", "block", "unblock")}")
    == "only set, clear and delete can name a run of cues"
}

expect mistake_in("cue 1.5-1.10 delete") == "a run of cues can't go backward, but 1.5-1.10 does"

test "a bad run is refused" {
  word = each("-1", "1-", "-", "1--2", "1-2-3", "1,2", "1-x", "1-2.0001")
  expect mistake_in("cue {word} delete")
    == "expected a cue number such as 2 or 2.125, but found '{word}'"
}

expect actions("cue 1 set 5 @ +100\ncue 1 set 5@-1 cue-only")
  == [:set([5], :relative(100), :tracking), :set([5], :relative(-1), :cue_only)]

test "a bad relative level is refused" {
  word = each("+0", "-0", "+101", "-101", "+", "-", "+-5", "--5", "+full", "-off", "+1.5", "+1_0")
  expect mistake_in("cue 1 set 5 @ {word}")
    == "expected +N or -N, with N from 1 to 100, but found '{word}'"
}

expect actions("cue 1 set 5,1 @ 70 trace\ncue 1 set 5@-1 trace # dimmer\ncue 2 insert: trace")
  == [:trace([1, 5], :absolute(70)), :trace([5], :relative(-1)), :insert("trace")]

test "only a set of one cue can be traced, and not if it's cue-only" {
  expect mistake_in("cue 1 {each("clear 5", "delete", "insert", "block", "unblock")} trace")
    == "only set can be traced"
  expect mistake_in("cue {each("1-2", "2-2")} set 5 @ 70 trace")
    == "a traced edit can't name a run of cues"
  expect mistake_in("cue 1 set 5 @ 70 {each("trace cue-only", "cue-only trace")}")
    == "an edit can't be both traced and cue-only"
}

test "a misplaced trace isn't taken for an ordinary edit" {
  words = each("trace", "trace set 5 @ 70", "set 5 @ 70 traced", "set 5 @ 70 trace trace")
  expect mistake_in("cue 1 {words}") == forms
  expect mistake_in("cue 1 set 5 @ 70: trace")
    == "only a line that starts a new cue can have a label"
}

// Of several mistakes in a line, this is the one that's reported.
test mistake_in {
  "cue 2-1 set x @ 101 trace cue-only" => "a run of cues can't go backward, but 2-1 does"
  "cue 1-2 sit x @ 101 trace cue-only" => "an edit can't be both traced and cue-only"
  "cue 1-2 sit x @ 101 trace"          => forms
  "cue 1-2 set x @ 101 trace"          => "expected a channel number from 1 up, but found 'x'"
  "cue 1-2 set 1 @ +0 trace: Storm"    => "expected +N or -N, with N from 1 to 100, but found '+0'"
  "cue 1-2 clear x trace: Storm"       => "expected a channel number from 1 up, but found 'x'"
  "cue 1-2 block trace: Storm"         => "only set can be traced"
  "cue 1-2 set 1 @ 70 trace: Storm"    => "a traced edit can't name a run of cues"
  "cue 1-2 block cue-only: Storm"      => "only set, clear and delete can be cue-only"
  "cue 1-2 block: Storm"               => "only set, clear and delete can name a run of cues"
  "cue 1 block: Storm"                 => "only a line that starts a new cue can have a label"
}

test "a damaged edit is read or refused" (position: u8, byte: u8) {
  var bytes = copy "cue 1-2 set 5,7-9 @ +70 cue-only\ncue 2.5 insert: x\ncue 3 clear 1 # a\n".bytes
  bytes[Int(position) % bytes.size] = byte
  entries = parse(bytes.utf8_lossy()) catch Mistake(_) { return }
  expect 1 <= entries.size <= 4
}

test "a damaged trace is read or refused" (position: u8, byte: u8) {
  var bytes = copy "cue 1.2 set 5,7-9 @ +70 trace\n".bytes
  bytes[Int(position) % bytes.size] = byte
  entries = parse(bytes.utf8_lossy()) catch Mistake(_) { return }
  expect entries.size <= 1
}
