// Applies a whole file of edits to a cue list.
import ./cues { Cue, in_order, number_text }
import ./edit_file { Entry }
import ./edits { Refusal }

// Applies the edits in order, each to the list that the one before it left.
pub fn revise(take list: List<Cue>, entries: [Entry]) -> List<Cue> {
  proved require in_order(list)
  claim if succeeds { in_order(result) }

  for entry in entries {
    invariant in_order(list)

    _ = edits.apply(edit list, entry.request) catch refusal {
      fail entry.line.mistake(explain(refusal, number_text(entry.request.cue)))
    }
  }

  list
}

fn explain(refusal: Refusal, cue: Str) -> Text {
  match refusal {
    :no_such_cue => "there is no cue {cue}"
    :cue_exists => "there is already a cue {cue}"
    :not_recorded(channel) => "cue {cue} has no level of its own for channel {channel}"
  }
}
