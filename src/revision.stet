// Applies a whole file of edits to a cue list.
import ./cues { Channel, Cue, in_order, level_in, number_text }
import ./edit_file { Entry }
import ./edits { Edit, Addition, Refusal }
import ./syntax { Line }

// The line that asked for an edit, and the levels that the edit added to protect other cues.
pub data AppliedEdit { line: Line, additions: List<Addition> }
pub data Revision { list: List<Cue>, applied: List<AppliedEdit> }

spec fn is_named(cue: Cue, entries: [Entry]) -> Bool {
  any entry in entries { edits.names(entry.request, cue) }
}

// Whether `now` is the same cue, with every level that was recorded in it. A trace may have
// replaced a level, but can't have removed it.
spec fn is_intact(was: Cue, now: Cue, entries: [Entry]) -> Bool {
  now.number == was.number
    and now.label == was.label
    and now.is_block == was.is_block
    and every channel, level in was.levels {
      now.levels.get(channel) == level
        or (now.levels.has(channel)
          and any entry in entries { edits.may_replace(entry.request, was, channel) })
    }
}

// Whether the cue at `at` in `before` is intact in `after`, and looks the same there.
spec fn keeps_look(before: [Cue], at: Int, after: [Cue]) -> Bool {
  0 <= at < before.size and any now, cue in after {
    is_intact(before[at], cue, []) and every channel: Channel {
      level_in(after, now, channel) == level_in(before, at, channel)
    }
  }
}

// Whether this is the list that the latest edit left, or the original if there's been no edit.
spec fn is_latest(list: [Cue], original: [Cue]) -> Bool {
  if edits.apply never called {
    identical(list, original)
  } else {
    last edits.apply(left, _) returned _ and identical(list, left)
  }
}

// Applies the edits in order, each to the list that the one before it left.
pub fn revise(take list: List<Cue>, entries: [Entry]) -> Revision {
  proved require in_order(list)
  claim if succeeds { in_order(result.list) }

  // Each edit is applied once, in the file's order, and is reported with its line and additions.
  claim before edits.apply(_, request) { entries.get(edits.apply.calls.size)?.request == request }

  claim if succeeds {
    edits.apply.calls.size == entries.size
      and result.applied.size == entries.size
      and every i, call in edits.apply.calls {
        result.applied[i].line == entries[i].line and call.result == result.applied[i].additions
      }
  }

  // Each edit is given the list that the one before it left, and the last one leaves the result.
  claim before edits.apply(given, _) { is_latest(given, old list) }
  claim if succeeds { is_latest(result.list, old list) }

  // The file is refused exactly when one of its edits is.
  claim fails == (edits.apply failed _)

  // A cue that no edit names is still there, with all that was recorded in it and not traced to.
  claim if succeeds {
    every cue in old list {
      is_named(cue, entries) or any now in result.list { is_intact(cue, now, entries) }
    }
  }

  // A block that no edit names looks the same at the end.
  claim if succeeds {
    every at, cue in old list {
      if cue.is_block and not is_named(cue, entries) { keeps_look(old list, at, result.list) }
    }
  }

  // So does any other cue that no edit names, unless an ordinary edit comes before it in the show,
  // or there's a trace.
  claim if succeeds {
    every at, cue in old list {
      is_exposed = any entry in entries {
        entry.request.action is :trace(_, _)
          or (entry.request.last < cue.number
            and entry.request.action is :set(_, _, :tracking)
              | :clear(_, :tracking)
              | :delete(:tracking))
      }

      if not is_exposed and not is_named(cue, entries) { keeps_look(old list, at, result.list) }
    }
  }

  var applied = List<AppliedEdit>(), used = Set.of(cues.channels(list))
  for entry in entries {
    invariant every cue in old list {
      is_named(cue, entries) or any now in list { is_intact(cue, now, entries) }
    }

    invariant every at, cue in old list {
      if not is_named(cue, entries)
          and every other in entries { edits.is_protected(cue, other.request) } {
        keeps_look(old list, at, list)
      }
    }

    additions = edits.apply(edit list, entry.request, edit used) catch refusal {
      fail entry.line.mistake(explain(refusal, entry.request))
    }

    applied.push(AppliedEdit { line: entry.line, additions })
  }

  Revision { list, applied }
}

fn explain(refusal: Refusal, request: Edit) -> Text {
  first = number_text(request.first)
  match refusal {
    :no_such_cue(number) => "there is no cue {number_text(number)}"
    :cue_exists => "there is already a cue {first}"
    :not_recorded(channels) => {
      noun = if channels.size == 1 { "channel" } else { "channels" }
      named = "{noun} {syntax.channels_text(channels)}"
      if request.first == request.last {
        "cue {first} has no level of its own for {named}"
      } else {
        "no cue from {first} to {number_text(request.last)} has a level of its own for {named}"
      }
    }
  }
}
