// Applies a whole file of edits to a cue list.
import ./cues { Cue, in_order, number_text }
import ./edit_file { Entry }
import ./edits { Hold, Refusal }
import ./syntax { Line }

// The line that asked for an edit, and the levels that the edit added to later cues.
pub data Applied { line: Line, holds: List<Hold> }
pub data Revision { list: List<Cue>, applied: List<Applied> }

// Applies the edits in order, each to the list that the one before it left.
pub fn revise(take list: List<Cue>, entries: [Entry]) -> Revision {
  proved require in_order(list)
  claim if succeeds { in_order(result.list) }

  var applied = List<Applied>()
  for entry in entries {
    holds = edits.apply(edit list, entry.request) catch refusal {
      fail entry.line.mistake(explain(refusal, number_text(entry.request.cue)))
    }

    applied.push(Applied { line: entry.line, holds })
  }

  Revision { list, applied }
}

fn explain(refusal: Refusal, cue: Str) -> Text {
  match refusal {
    :no_such_cue => "there is no cue {cue}"
    :cue_exists => "there is already a cue {cue}"
    :not_recorded(channel) => "cue {cue} has no level of its own for channel {channel}"
  }
}
