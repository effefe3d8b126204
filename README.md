# cuesheet

cuesheet is a command for a theater's lighting designer. It reads a show's cue list, applies a file
of edits, and prints how bright every light is in every cue and which cue that level came from. It
also says what the edits changed, and writes out the revised list.

A *cue* is one change of lighting, and a *channel* is one light, whose *level* is a percentage. A
cue's *look* is the level of every channel in it. A cue list records only the changes, so a level
carries forward until a later cue sets it again. That's called *tracking*, and it means that an edit
to one cue can change the cues after it too. There are two ways to stop that. A cue that's marked as
a *block* keeps its whole look when earlier cues are edited, and an edit that's marked *cue-only*
changes just its own cue.

## An example

The cue list examples/show.cues has four cues, and the last is a block:

    # Channel 1 is the front wash, and 2 is the window.
    cue 1: Preset
      1 @ 50
    cue 2: Sunrise
    cue 3: Noon
      1 @ full
    cue 4 block: Act two

The edits in examples/notes.edits dim channel 1 for the first cue only, and bring channel 2 on from
the second:

    cue 1 set 1 @ 30 cue-only
    cue 2 set 2 @ 80

Build the program, and run it on the two files:

    stet build -o cuesheet
    ./cuesheet examples/show.cues examples/notes.edits

It prints the sheet, a summary of the edits, and the revised list:

    cue 1: Preset
      channel  level  from
            1     30  cue 1 (here)
            2      0  never set

    cue 2: Sunrise
      channel  level  from
            1     50  cue 2 (here)
            2     80  cue 2 (here)

    cue 3: Noon
      channel  level  from
            1    100  cue 3 (here)
            2     80  cue 2

    cue 4 block: Act two
      channel  level  from
            1    100  cue 3
            2      0  cue 4 (here)

    # 2 edits applied
    line 1: cue 1 set 1 @ 30 cue-only
      added 1 @ 50 to cue 2, to restore its look
    line 2: cue 2 set 2 @ 80
      added 2 @ 0 to cue 4, to keep the block's look

    # What changed
    cue 1: channel 1 was 50, now 30
    cue 2: channel 2 was 0, now 80
    cue 3: channel 2 was 0, now 80
    1 cue looks the same as before.

    # Revised list
    cue 1: Preset
      1 @ 30
    cue 2: Sunrise
      1 @ 50
      2 @ 80
    cue 3: Noon
      1 @ 100
    cue 4 block: Act two
      2 @ 0

Channel 2 tracks from cue 2 into cue 3, but the block keeps it off in cue 4. Channel 1 is back at 50
in cue 2, since its edit was cue-only.

Leave out the edits to print just the sheet. Add `--out revised.cues` to save the revised list in a
file instead of printing it.

## The cue list

A line such as `cue 4 block: Act two` starts a cue, and `block` and the label are optional. Each
line below it, such as `1 @ 50`, records a level in that cue.

Cue numbers rise, and may have three decimal places. Channels count from 1. A level is a whole
percentage, `full` or `off`, and a channel is off until it's first set. A label follows a colon, and
runs to the end of its line. Anywhere else, `#` starts a comment. The revised list keeps labels, but
not comments.

A level may be given to a list of channels and ranges, in any order and with no spaces, as in
`20,1-12 @ 50`. A range includes both ends, and can't fall. A list can't name a channel twice, or
have over 10,000 of them. The revised list has one channel to a line.

Careful: a comma always separates channels, so `1,024` is channels 1 and 24. Write `1024`.

Careful: all that follows the colon is the label, so `cue 4: Act two block` isn't a block. Write
`cue 4 block: Act two`.

## The edits

Each line is one edit, and they apply in order.

| Edit | What it does |
|-|-|
| `cue 2 set 5 @ 70` | Records a level for channel 5. |
| `cue 2 set 5 @ +10` | Moves channel 5 up by 10 points. Write `+N` or `-N`, with N from 1 to 100. |
| `cue 2 set 5 @ 70 trace` | Changes channel 5 in the cue where its level was set. |
| `cue 2 clear 5` | Removes the cue's own level for channel 5, so that it inherits one. |
| `cue 2 delete` | Clears all of the cue's levels, and removes it. |
| `cue 2.5 insert: Lightning` | Adds a cue that looks like the one before it. The label is optional. |
| `cue 4 block`, `cue 4 unblock` | Protects the cue's look from the edits below this line, or stops doing so. |

`set` and `clear` take a list of channels too, as in `cue 2 clear 20,1-12`. An edit is refused if it
names a cue that's missing, inserts one that's there already, or is a `clear` with nothing at all to
remove. Only `insert` can have a label.

### How far an edit carries

A `set`, `clear` or `delete` carries forward until it meets a block or the channel's next recorded
level. If it would change a level that the block inherited, the block is given that level as its
own. End the line with `cue-only` to stop the change at the very next cue in the same way. That
protects the cues as they are at that line, so put any inserts and deletes above your cue-only
edits. A level is only added to a cue that would look different without it.

### Runs of cues

A `set`, `clear` or `delete` may name a run of cues, as in `cue 2-4.5 set 5 @ 70`. Both ends have to
be cues at that line, and the last can't come before the first. It edits every cue in the run, even
a block, and then carries forward or stops as an edit to the last of them would. For a `set`, the
first cue records the level, the others have their own levels replaced, and those that inherit go on
inheriting.

### Relative levels

A relative level moves each named channel from the level that each named cue showed before that
line, whether recorded or inherited. If the first cue inherits a channel, it's only given a level if
that channel moves. A channel that's off in a cue stays off there, so a blackout stays black. A cue
list can't have relative levels. This makes a wash ten points brighter through one scene:

    cue 20-35 set 1-12,20 @ +10 cue-only

Careful: levels stop at 0 and at 100, so once a level has hit either, a relative change can't be
undone by its opposite. `+10` and then `-10` take 95 to 90, and `-10` and then `+10` leave 5 off.

### Tracing

End a `set` with `trace` to change each channel at its source, which is the cue in the sheet's
"from" column as the list stands at that line. The new level replaces the one that's recorded there,
the cues up to the one that you named go on inheriting it, and then it carries forward as usual. A
channel that's off in the named cue isn't traced, and is treated as it would be without `trace`. A
traced edit can't be cue-only or name a run. This brightens a wash from wherever it was last set:

    cue 27 set 1-12 @ +10 trace

Careful: an earlier block keeps its look, so a trace stops short if a block is the source, or comes
between the source and the named cue. The cue after the last such block records the new level, and
the summary says so, as in `added 1 @ 60 to cue 21, since a trace stops at a block`. To go further
back, trace from the block itself, or unblock it first.

## The sheet and the summary

The sheet lists the channels that some cue of the revised list records, in ascending order.

The summary gives each edit and the levels that it added to protect other cues. In "What changed", a
cue's channels share a line if they had the same level before and have the same level now, as in
`cue 21: channels 1-4,7-8,20 were 50, now 60`.

## Saving the revised list

If the file that `--out` names is there already, even if it's empty or is reached by a link, the run
is refused. Add `--force` to replace it. Even then, `--out` can't name either input.

A pipe, `/dev/null` and `/dev/stdout` need no `--force`. Nor does a link to a file that isn't there
yet, which stays a link. If several runs save to one new file at once without `--force`, just one
does, even through a link.

The run is also refused if `--out` comes to lead to an input while it's under way, as by a new link
or a rename. That's checked once the edits have been applied, and again as the list is written.

Careful: a change in the last instant of saving can't be seen. With `--force`, an input that's moved
into the output's place just then is replaced. Even without it, so is a file that takes the place of
a pipe or a device just then.

## Exit codes

The exit code is 1 for a mistake in a file, which is reported with its line. It's 2 for a wrong
command line, such as `--force` without `--out`, for an `--out` that's refused, and for a file that
can't be read or written, or isn't UTF-8.

## What's proved, and what's tested

A proof covers every input, while a test covers the inputs that it tries. The proofs start from the
cues and edits as they were read, and end before they're turned into text. They assume Stet's own
libraries, and don't rule out a panic.

These things are proved:

- The level that's worked out for a channel in a cue is the last one recorded, or off if there's
  none, and its source is the cue that recorded it.
- The edits apply once each and in order. One that has been read is only refused for a missing cue,
  an insert of a cue that's there, or a `clear` with nothing to remove, and those always are.
- The cues that an edit names get what was asked for, and no other cue comes or goes. An ordinary
  edit carries forward just as far as the next block or the channel's next recorded level.
- An edit never changes the look of a block that it doesn't name, and a cue-only edit changes the
  look of no cue that it doesn't name.
- A cue that an edit doesn't name keeps its label and its recorded levels, except that a trace
  replaces the level at a source. It only gains a level to keep its own look, or to start a trace
  after a block, and each such level is passed to the summary once.
- A relative change moves each named level once, stops at 0 and 100, and lights no channel that was
  off. No cue in a run but the first gains a level of its own.
- A trace changes nothing before a channel's source, and leaves the named cue and all later ones
  looking as they would without `trace`.
- No list is saved, and no sheet is printed, until both files have been accepted. The sheet, the
  summary and the revised list are all made from the list that your edits left.
- The only file that's written is the one that `--out` names or links to. Whether that's an input is
  checked on every run, and it's proved that the check is made after the edits have been applied.
- Without `--force`, the list is only saved in a way that can't replace a file, or after a check has
  found a stream, a pipe or something else that's no ordinary file.

These things are only tested:

- The files are read and written correctly, bad lines are refused, and the revised list gives the
  same sheet when it's read again.
- The sheet, the summary and the messages have the right text. That includes working out "What
  changed", and mentioning a block that stops a trace just before the named cue.
- The checks on `--out` recognize a stream, and an input that's linked to or renamed, and one of
  them is made again as the list is written.
- The file does get saved, a crash leaves either the old file or the new, and runs at once don't
  replace each other's list without `--force`.
- Shows of 2,000 cues and edits of 10,000 channels work, and naming channels that the show doesn't
  use costs little time.

## Working on it

`stet prove --thorough` checks the proofs, and `stet test --thorough --scripts` runs the tests.
NOTES.md has the rules that must always hold, and the finer points.

- src/main.stet is the command, and src/saving.stet has the checks that guard `--out`.
- src/edits.stet makes each edit, and src/edits/promises.stet says what's proved about it.
- src/model.tests compares the whole command with a plain model, on generated shows of up to six
  cues and three channels. The other tests of the whole command are in src/command/, by topic.
- The scripts in test/ run the built program on large shows, and on real links and pipes.
