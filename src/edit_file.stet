// Reads a file of edits, which has one on each line:
//
//     cue 2-4 set 5,7-9 @ 70 cue-only
//     cue 3 set 1 @ +10 trace
//     cue 2.5 insert: Lightning
import ./edits { Action, Edit }
import ./levels { Offset, Reach, Setting }
import ./syntax { Line }

// An edit, with the line that asked for it.
pub data Entry { line: Line, request: Edit }

const forms = "expected 'cue NUMBER' and then 'set CHANNEL @ LEVEL', 'clear CHANNEL', 'insert', "
  + "'delete', 'block' or 'unblock'"

pub fn parse(text: Str) -> List<Entry> {
  syntax.read_lines(text).map(line => Entry { line, request: parse_edit(line) })
}

fn parse_edit(line: Line) -> Edit {
  ["cue", run, ..] = line.words else fail line.mistake(forms)
  (first, last) = line.cue_run(run)

  if line.words is [.., "trace", "cue-only"] | [.., "cue-only", "trace"] {
    fail line.mistake("an edit can't be both traced and cue-only")
  }

  is_cue_only = line.words.last() == "cue-only"
  is_traced = line.words.last() == "trace"
  reach: Reach = if is_cue_only { :cue_only } else { :tracking }
  end = line.words.size - if is_cue_only or is_traced { 1 } else { 0 }
  action: Action = match line.words[2..end] {
    ["set", channels, "@", level] if is_traced =>
      :trace(line.channels(channels), parse_setting(line, level))
    ["set", channels, "@", level] =>
      :set(line.channels(channels), parse_setting(line, level), reach)
    ["clear", channels] => :clear(line.channels(channels), reach)
    ["delete"] => :delete(reach)
    ["insert"] => :insert(line.label)
    ["block"] => :block
    ["unblock"] => :unblock
    else => fail line.mistake(forms)
  }

  if is_traced {
    if action is not :trace(_, _) { fail line.mistake("only set can be traced") }
    if run.has('-') { fail line.mistake("a traced edit can't name a run of cues") }
  }

  if action is :insert(_) | :block | :unblock {
    if is_cue_only {
      fail line.mistake("only set, clear and delete can be cue-only")
    }

    if run.has('-') {
      fail line.mistake("only set, clear and delete can name a run of cues")
    }
  }

  if action is not :insert(_) { line.refuse_label() }
  Edit { first, last, action }
}

fn parse_setting(line: Line, word: Str) -> Setting {
  if not word.starts_with("+") and not word.starts_with("-") { return :absolute(line.level(word)) }
  if word.to_int() is some(number) and Offset.of(number) is some(offset) {
    return :relative(offset)
  }

  fail line.mistake("expected +N or -N, with N from 1 to 100, but found '{word}'")
}
