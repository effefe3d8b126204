// Reads a file of edits, which has one on each line:
//
//     cue 2-4 set 5,7-9 @ 70 cue-only
//     cue 3 set 1 @ +10 trace
//     cue 2.5 insert: Lightning
import ./cues { Channels }
import ./edits { Action, Edit }
import ./levels { Offset, Reach, Setting }
import ./syntax { Line }

// An edit, with the line that asked for it.
pub data Entry { line: Line, request: Edit }

const forms = "expected 'cue NUMBER' and then 'set CHANNEL @ LEVEL', 'clear CHANNEL', 'insert', "
  + "'delete', 'block' or 'unblock'"

// What a line asks for, apart from its cues, its ending and its label.
type Verb = set(Channels, Setting) | clear(Channels) | delete | insert | block | unblock

// The word that a line may end with.
type Ending = plain | cue_only | traced

type Extra = trace | cue_only | run | label

// Which edits may have what. A traced edit can't also be cue-only or name a run.
table allows(verb: Verb, extra: Extra) -> Bool {
  :set(_, _)                         | :trace            => true
  :set(_, _) or :clear(_) or :delete | :cue_only or :run => true
  :insert                            | :label            => true
  _                                  | _                 => false
}

pub fn parse(text: Str) -> List<Entry> {
  syntax.read_lines(text).map(line => Entry { line, request: parse_edit(line) })
}

// A line with several mistakes is refused for the first one that these steps find.
fn parse_edit(line: Line) -> Edit {
  ["cue", cues_word, ..] = line.words else fail line.mistake(forms)
  (first, last) = line.cue_run(cues_word)
  (words, ending) = split_ending(line)
  verb = parse_verb(line, words)

  // `cue 2-2` counts as a run, so this goes by the dash, and not by whether the ends differ.
  refuse_extras(line, verb, ending, is_run: cues_word.has('-'))
  Edit { first, last, action: action_for(verb, ending, line.label) }
}

// Returns the words between the cues and the ending, and the ending.
fn split_ending(line: Line) -> ([Text], Ending) {
  words = line.words[2..]
  match words {
    [.., "trace", "cue-only"] | [.., "cue-only", "trace"] =>
      fail line.mistake("an edit can't be both traced and cue-only")
    [.., "trace"] => (words[..words.size - 1], :traced)
    [.., "cue-only"] => (words[..words.size - 1], :cue_only)
    else => (words, :plain)
  }
}

fn parse_verb(line: Line, words: [Text]) -> Verb {
  match words {
    ["set", channels, "@", level] => :set(line.channels(channels), parse_setting(line, level))
    ["clear", channels] => :clear(line.channels(channels))
    ["delete"] => :delete
    ["insert"] => :insert
    ["block"] => :block
    ["unblock"] => :unblock
    else => fail line.mistake(forms)
  }
}

fn parse_setting(line: Line, word: Str) -> Setting {
  if not word.starts_with("+") and not word.starts_with("-") { return :absolute(line.level(word)) }
  if word.to_int() is some(number) and Offset.of(number) is some(offset) {
    return :relative(offset)
  }

  fail line.mistake("expected +N or -N, with N from 1 to 100, but found '{word}'")
}

fn refuse_extras(line: Line, verb: Verb, ending: Ending, is_run: Bool) {
  if ending is :traced and not allows(verb, :trace) { fail line.mistake("only set can be traced") }
  if ending is :traced and is_run { fail line.mistake("a traced edit can't name a run of cues") }
  if ending is :cue_only and not allows(verb, :cue_only) {
    fail line.mistake("only set, clear and delete can be cue-only")
  }

  if is_run and not allows(verb, :run) {
    fail line.mistake("only set, clear and delete can name a run of cues")
  }

  if not allows(verb, :label) { line.refuse_label() }
}

fn action_for(take verb: Verb, ending: Ending, label: Str) -> Action {
  reach: Reach = if ending is :cue_only { :cue_only } else { :tracking }
  match take verb {
    :set(channels, setting) => if ending is :traced {
      :trace(channels, setting)
    } else {
      :set(channels, setting, reach)
    }
    :clear(channels) => :clear(channels, reach)
    :delete => :delete(reach)
    :insert => :insert(label)
    :block => :block
    :unblock => :unblock
  }
}
