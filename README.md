# cuesheet

Expands a theater's tracking lighting cues into every channel's level in every cue, and shows which
cue each level came from. Given a file of edits, it applies them while respecting blocks and
cue-only changes, says what changed, and writes out the revised list.

    stet build -o cuesheet
    ./cuesheet examples/show.cues
    ./cuesheet examples/show.cues examples/notes.edits --out revised.cues

It prints the sheet, and then the summary of any edits. Without `--out`, the revised list is printed
last. `--out` can't name either input. The exit code is 1 for a mistake in a file, which is reported
with its line, and 2 for a wrong command line or a file that can't be read or written.

## The cue list

    # Channel 1 is the front wash, and 2 is the window.
    cue 1: Preset
      1 @ 50
    cue 2: Sunrise
    cue 3: Noon
      1 @ full
    cue 4 block: Act two

Cue numbers rise, and may have three decimal places. Channels count from 1. A level is a whole
percentage, `full` or `off`, and a channel is off until it's first set. A label follows a colon, and
runs to the end of its line. Anywhere else, `#` starts a comment. The revised list keeps labels, but
not comments.

## The edits

Each line is one edit, and they apply in order.

| Edit | What it does |
|-|-|
| `cue 2 set 5 @ 70` | Records a level for channel 5. |
| `cue 2 clear 5` | Removes the cue's own level for channel 5, so that it inherits one. |
| `cue 2 delete` | Clears all of the cue's levels, and removes it. |
| `cue 2.5 insert: Lightning` | Adds a cue that looks like the one before it. The label is optional. |
| `cue 4 block`, `cue 4 unblock` | Protects the cue's look from the edits below this line, or stops doing so. |

A `set`, `clear` or `delete` carries forward until it meets a block or the channel's next recorded
level. If it would change a level that the block inherited, the block is given that level as its
own. End the line with `cue-only` to stop the change at the very next cue in the same way.

These edits to the list above:

    cue 1 set 1 @ 30 cue-only
    cue 2 set 2 @ 80

give a sheet that ends like this, and this summary:

    cue 4 block: Act two
      channel  level  from
            1    100  cue 3
            2      0  cue 4 (here)

    # 2 edits applied
    line 1: cue 1 set 1 @ 30 cue-only
      added 1 @ 50 to cue 2, to restore its look
    line 2: cue 2 set 2 @ 80
      added 2 @ 0 to cue 4, to keep the block's look

    # What changed
    cue 1: channel 1 was 50, now 30
    cue 2: channel 2 was 0, now 80
    cue 3: channel 2 was 0, now 80
    1 cue looks the same as before.

## What's proved, and what's tested

These are proved for every cue list and each single edit:

- The level that's worked out for a channel in a cue is the last one recorded, or off if there's
  none, and its source is the cue that recorded it.
- An edit never changes the look of an earlier cue, or of a block other than the one that it names.
- A cue-only edit changes the look of no other cue. Nor does inserting, blocking or unblocking.
- An ordinary `set` shows its level up to the next block or that channel's next recorded level, and
  changes the look of nothing else.
- An edit never removes another cue, or changes or removes a level that's recorded in one.
- When a channel is changed, a level is only added to a later cue that had none and needs one.
- An edit is refused exactly when its cue is missing, it inserts a cue that's there already, or it
  clears a level that the cue doesn't record.

The rest is only tested, mostly by comparing the whole command with a plain model on generated
shows. That covers reading and writing the files, running the edits in order, the printed sheet and
summary, and how far a `clear` or a `delete` carries. Tests also show that a mistake writes nothing,
that an input is never overwritten, and that a crash leaves either the old output file or the new.
