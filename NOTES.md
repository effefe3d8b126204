# Notes

## Open questions about the spec
None.

## Rules that must always hold
An edit of a run names every cue in it. A traced edit names just one cue, and not its sources.

1. The sheet shows each channel at the level that was last recorded for it, or off if there's none,
   and names the cue that recorded it.
2. An edit never changes the look of a block that it doesn't name, even in channels that the block
   inherited or that were off.
3. My ordinary edit carries forward from the last cue that it names, up to the next block or that
   channel's next recorded level. It changes no other channel, and without `trace`, no other cue.
4. My cue-only edit changes the look of no cue but those that it names.
5. An edit never changes an earlier cue, and never overwrites or removes a level that I recorded in
   a cue that it doesn't name. The one exception is a trace, which may change the channels that it
   names from each one's source on, and replace the level that's recorded there.
6. After a traced edit, the cue that I named looks as it would after the same edit without `trace`.
   A channel that's off in that cue isn't traced, so an earlier blackout stays black.
7. A relative change moves each named channel in each named cue just once, however many cues it's
   inherited through, and never lights a channel that was off there. Naming a channel that's off in
   all the named cues makes no difference to the list.
8. No cue in a run but the first gains a level of its own, so my tracking survives.
9. The revised list, when it's read again, gives the sheet that I was shown.
10. A file is only overwritten if I name it with `--out` and also give `--force`. That includes one
    that another run or program saves in the meantime, even through a link. Even with `--force`, a
    mistake in either input writes nothing, and an input is never overwritten, though `--out` comes
    to lead to it during the run. README.md gives the limit on a change in the last instant.

## Other rules
### Reading the files
- Cue numbers are decimals, so 1.10 is 1.1, and comes before 1.5.
- The limit of 10,000 channels is on one list. A cue may record more, and `delete` takes them all.
- Two levels for one channel in a cue are a mistake, and so is any control character but a tab.
- Lines end in LF or CR LF. Any other line break, such as a word processor's U+2028 or U+2029, is a
  mistake, even in a comment or a label.
- A file has no mark for its end, so one that's cut short is accepted if what's left makes sense.
- `cue 2-2` counts as a run, so it's a mistake with `trace`, `insert`, `block` and `unblock`.
- An unopened `/dev/fd/3` that's given as the edits reads the cue list, which the run has open.

### Editing
- A relative change that moves nothing is accepted, and counts as an edit.
- A traced edit that leaves a lit channel's level as it was records nothing, even after a block.
- A level that was added to protect a cue is an ordinary level afterwards, as on a tracking desk. It
  stays if a later edit undoes the change or unblocks the cue, and goes if its cue is deleted.
- A block can itself be edited or deleted. Once it's deleted, it no longer stops anything.
- A relative change or a `clear` spends next to no time on a channel that the show has never used,
  so `1-10000` can stand for everything.
- Once an absolute level has set a channel, the edits below it no longer skip that channel quickly.

### Printing
- In the sheet and the summary, a label's tabs and text-direction characters are shown as U+FFFD.
  The revised list keeps them as they are, even when it's printed.
- "What changed" compares the looks of cues that have the same number, before and after all the
  edits. A cue that's deleted and inserted again counts as the same cue.
- In "What changed", neighbors are channels whose numbers differ by 1, so 1 and 3 aren't a range
  even if the show has no channel 2.

### Saving
- With `--out`, the list is saved before anything is printed, so `| head` doesn't lose it.
- With `--out` and no edits, the list is saved in its tidy form.
- An `--out` that names an input is reported first, then a mistake in either file, and only then an
  output file that's there already. If `--out` only comes to lead to an input during the run, a
  mistake is reported before that.
- An input is the file that was read, even if it's renamed during the run, and also any file that
  has taken its name.
- `/dev/stdout`, `/dev/stderr` and a link straight to one need no `--force`, even if the shell has
  sent them to a file. But `--out f > f` does, since the shell has made `f` by then.
- Another descriptor, such as `/dev/fd/3`, needs no `--force` if it's a pipe or an empty file. It's
  refused if it's a file that isn't empty, and so is a link to it when it goes to any file, even
  with `--force`.
- Edits that are typed at a terminal can't go with `--out /dev/stdout`, as that's the same terminal.
- A run with `--force` may exit with 2 and "it's busy" while another is saving to the same new name.
