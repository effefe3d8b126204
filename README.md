# cuesheet

Expands a theater's tracking lighting cues into every channel's level in every cue, and shows which
cue each level came from. Given a file of edits, it applies them while respecting blocks and
cue-only changes, says what changed, and writes out the revised list.

    stet build -o cuesheet
    ./cuesheet examples/show.cues
    ./cuesheet examples/show.cues examples/notes.edits --out revised.cues

It prints the sheet. Given edits, it then prints their summary, and then the revised list, unless
`--out` names a file to save that in.

If that file is there already, even if it's empty or is reached by a link, the run is refused. Add
`--force` to replace it. Even then, `--out` can't name either input. A pipe, `/dev/null` and
`/dev/stdout` need no `--force`. Nor does a link to a file that isn't there yet, which stays a link.
If several runs save to one new file at once without `--force`, just one does, even through a link.

The run is also refused if `--out` comes to lead to an input while it's under way, as by a new link
or a rename. That's checked once the edits have been applied, and again as the list is written.

Careful: a change in the last instant of saving can't be seen. With `--force`, an input that's moved
into the output's place just then is replaced. Even without it, so is a file that takes the place of
a pipe or a device just then.

The exit code is 1 for a mistake in a file, which is reported with its line. It's 2 for a wrong
command line, such as `--force` without `--out`, for an `--out` that's refused, and for a file that
can't be read or written, or isn't UTF-8.

## The cue list

    # Channel 1 is the front wash, and 2 is the window.
    cue 1: Preset
      1 @ 50
    cue 2: Sunrise
    cue 3: Noon
      1 @ full
    cue 4 block: Act two

Cue numbers rise, and may have three decimal places. Channels count from 1. A level is a whole
percentage, `full` or `off`, and a channel is off until it's first set. A label follows a colon, and
runs to the end of its line. Anywhere else, `#` starts a comment. The revised list keeps labels, but
not comments.

A level may be given to a list of channels and ranges, in any order and with no spaces, as in
`20,1-12 @ 50`. A range includes both ends, and can't fall. A list can't name a channel twice, or
have over 10,000 of them. The revised list has one channel to a line.

Careful: a comma always separates channels, so `1,024` is channels 1 and 24. Write `1024`.

Careful: all that follows the colon is the label, so `cue 4: Act two block` isn't a block. Write
`cue 4 block: Act two`.

## The edits

Each line is one edit, and they apply in order.

| Edit | What it does |
|-|-|
| `cue 2 set 5 @ 70` | Records a level for channel 5. |
| `cue 2 set 5 @ +10` | Moves channel 5 up by 10 points. Write `+N` or `-N`, with N from 1 to 100. |
| `cue 2 set 5 @ 70 trace` | Changes channel 5 in the cue where its level was set. |
| `cue 2 clear 5` | Removes the cue's own level for channel 5, so that it inherits one. |
| `cue 2 delete` | Clears all of the cue's levels, and removes it. |
| `cue 2.5 insert: Lightning` | Adds a cue that looks like the one before it. The label is optional. |
| `cue 4 block`, `cue 4 unblock` | Protects the cue's look from the edits below this line, or stops doing so. |

`set` and `clear` take a list of channels too, as in `cue 2 clear 20,1-12`. A `clear` is only
refused if there's nothing at all to remove.

A `set`, `clear` or `delete` carries forward until it meets a block or the channel's next recorded
level. If it would change a level that the block inherited, the block is given that level as its
own. End the line with `cue-only` to stop the change at the very next cue in the same way. That
protects the cues as they are at that line, so put any inserts and deletes above your cue-only
edits.

A `set`, `clear` or `delete` may name a run of cues, as in `cue 2-4.5 set 5 @ 70`. Both ends have to
be cues at that line, and the last can't come before the first. It edits every cue in the run, even
a block, and then carries forward or stops as an edit to the last of them would. For a `set`, the
first cue records the level, the others have their own levels replaced, and those that inherit go on
inheriting.

A relative level moves each named channel from the level that each named cue showed before that
line, whether recorded or inherited. If the first cue inherits a channel, it's only given a level if
that channel moves. A channel that's off in a cue stays off there, so a blackout stays black. A cue
list can't have relative levels. This makes a wash ten points brighter through one scene:

    cue 20-35 set 1-12,20 @ +10 cue-only

Careful: levels stop at 0 and at 100, so once a level has hit either, a relative change can't be
undone by its opposite. `+10` and then `-10` take 95 to 90, and `-10` and then `+10` leave 5 off.

End a `set` with `trace` to change each channel at its source, which is the cue in the sheet's
"from" column as the list stands at that line. The new level replaces the one that's recorded there,
the cues up to the one that you named go on inheriting it, and then it carries forward as usual. A
channel that's off in the named cue isn't traced, and is treated as it would be without `trace`. A
traced edit can't be cue-only or name a run. This brightens a wash from wherever it was last set:

    cue 27 set 1-12 @ +10 trace

Careful: an earlier block keeps its look, so a trace stops short if a block is the source, or comes
between the source and the named cue. The cue after the last such block records the new level, and
the summary says so, as in `added 1 @ 60 to cue 21, since a trace stops at a block`. To go further
back, trace from the block itself, or unblock it first.

These edits to the list above:

    cue 1 set 1 @ 30 cue-only
    cue 2 set 2 @ 80

give a sheet that ends like this, and this summary:

    cue 4 block: Act two
      channel  level  from
            1    100  cue 3
            2      0  cue 4 (here)

    # 2 edits applied
    line 1: cue 1 set 1 @ 30 cue-only
      added 1 @ 50 to cue 2, to restore its look
    line 2: cue 2 set 2 @ 80
      added 2 @ 0 to cue 4, to keep the block's look

    # What changed
    cue 1: channel 1 was 50, now 30
    cue 2: channel 2 was 0, now 80
    cue 3: channel 2 was 0, now 80
    1 cue looks the same as before.

In "What changed", a cue's channels share a line if they had the same level before and have the same
level now, as in `cue 21: channels 1-4,7-8,20 were 50, now 60`.

## What's proved, and what's tested

The proofs start from the cues and edits as they were read, and end before they're turned into text.
They assume Stet's own libraries, and don't rule out a panic.

These are proved for every cue list:

- The level that's worked out for a channel in a cue is the last one recorded, or off if there's
  none, and its source is the cue that recorded it.
- The channels that are worked out for the sheet are just those that some cue records, in ascending
  order.

For each single edit, whether it names one cue or a run:

- The cues that are named get what was asked for: the levels are set, moved or cleared, or the cues
  are blocked, unblocked or removed. An inserted cue has its label, isn't a block, records nothing
  and looks like the one before it. No other cue comes or goes, and the cues stay in order.
- A relative change moves each named channel in each named cue just once, from the level that it
  showed there, and stops at 0 and 100. It lights no channel that was off, in any cue. If a channel
  is off in all the named cues, what every cue records for it stays as it was.
- No cue in a run but the first gains a level of its own. In a relative change, the first only gains
  one for a channel that moves.
- An ordinary `set`, `clear` or `delete` shows on from the last cue that it names, up to the next
  block or that channel's next recorded level. Without `trace`, it changes the look of nothing else.
- A trace changes a lit channel from its source on, or if blocks are in the way, from the cue after
  the last of them. The named cue and all later ones look as they would without `trace`.
- A traced edit changes no channel that it doesn't name, and no channel in a cue before its source.
  If a channel is off in the named cue, it isn't changed in any earlier one.
- An edit never changes the look of a block that it doesn't name. Only a trace changes the look of
  an earlier cue.
- A cue-only edit changes the look of no cue that it doesn't name. Inserting, blocking and
  unblocking change no look.
- An edit never changes a label. In a cue that it doesn't name, it never removes a recorded level or
  changes whether that cue is a block, and the only recorded level that it changes is a trace's
  source.
- A cue that isn't named only gains a level for one of two reasons. Either it's a later cue that has
  to keep its look, and wouldn't without that level, or a trace had to start there after a block.
- Every level that such a cue gains is passed to the summary once, in order of channel. The summary
  is told of no level that wasn't added.
- An edit is refused exactly when it inserts a cue that's there already, does anything else to a cue
  or an end of a run that's missing, or is a `clear` with nothing at all to remove.

For a whole file of edits:

- The edits run once each and in order, each on the list that the one before it left. Once the file
  has been read, it's refused exactly when one of its edits is.
- A cue that no edit names is still there at the end, with its label, and still records every
  channel that it did. Only a trace of a channel from a later cue can change the level recorded.
- A block that no edit names keeps its look and its recorded levels.
- So does any other cue that no edit names, if nothing is traced and every `set`, `clear` or
  `delete` of an earlier cue is cue-only.

For the command:

- No list is saved, and no sheet or summary is printed, until both files have been accepted.
- The edits that are applied are the ones read from your file of edits, and they start from the list
  that was read from your cue list.
- The sheet, the summary and the revised list are all made from the list that the edits left.
- The only file that's written is the one that `--out` names or links to. That it's neither input is
  checked on every run. It's proved that the check can't be skipped, and comes after the inputs have
  been read and the edits applied. Knowing an input that has been renamed is only tested, and so is
  the further check as the list is written.
- Without `--force`, the list is only saved in a way that can't replace a file, or after a check
  has found a stream, a pipe or something else that's no ordinary file. Finding nothing there isn't
  enough. Telling a stream such as `/dev/stdout` from an ordinary file is only tested.

The rest is only tested:

- Reading and writing the files, and so that the revised list gives the same sheet when it's read
  again. That includes reading lists of channels, runs, relative levels and `trace`, and refusing
  bad ones.
- That the summary mentions a block that stops a trace just before the named cue.
- The text of the sheet, the summary and the messages, and working out "What changed" and which
  channels share a line there.
- That the file does get saved and holds the revised list, that a link to an input counts as that
  input, and that a crash leaves either the old output file or the new.
- What happens when two runs save to the same file at once.

The main test compares all that the command prints and saves, and the edits that it refuses, with a
plain model, on generated shows of up to six cues and three channels. A script checks the blocks and
the revised list on a show of 2,000 cues and 1,000 channels, and two more edit and trace 10,000
channels through nearly 200 cues. Another checks that relative edits and `clear` take at most five
times as long with `1-10000` as with just the show's 512 channels.
