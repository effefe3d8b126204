# Notes

## Open questions about the spec
None.

## Rules that must always hold
1. The sheet shows each channel at the level that was last recorded for it, or off if there's none,
   and names the cue that recorded it.
2. An edit never changes the look of a block that it doesn't name, even in channels that the block
   inherited or that were off. Only a traced edit changes an earlier cue. A run names every cue in
   it, and a traced edit names just one cue, and not its sources.
3. My ordinary edit carries forward from the last cue that it names, up to the next block or that
   channel's next recorded level. It changes no other channel, and without `trace`, no other cue.
4. My cue-only edit changes the look of no cue but those that it names.
5. An edit never overwrites or removes a level that I recorded in a cue that it doesn't name, except
   that a traced edit replaces the level at a channel's source.
6. The revised list, when it's read again, gives the sheet that I was shown.
7. A file that was there before the run is never overwritten, unless I name it with `--out` and also
   give `--force`. Without `--force`, nor is a list that another run has saved, even through a link.
8. The files that a run reads are never overwritten, and a mistake in either writes nothing, even
   with `--force`, and even if `--out` comes to lead to one during the run. README.md gives the limit
   on a change in the last instant.
9. A relative change moves each named channel in each named cue just once, however many cues it's
   inherited through, and never lights a channel that was off there.
10. No cue in a run but the first gains a level of its own, so my tracking survives.
11. After a traced edit, the cue that I named looks as it would after the same edit without `trace`.
12. A traced edit changes no channel that it doesn't name, and no channel in a cue before that
    channel's source.
13. A channel that's off in the named cue isn't traced, so an earlier blackout stays black.
14. Naming a channel that's off in all the named cues makes no difference to the list that a relative
    edit leaves.

## Other rules
- The sheet lists the channels that some cue of the revised list records, in ascending order.
- An edit that changes no level adds no restoring level. Nor does a run that leaves its last cue's
  level as it was.
- A relative change or a `clear` spends next to no time on a channel that the show has never used,
  so `1-10000` can stand for everything.
- A relative change that moves nothing is accepted, and counts as an edit.
- A traced edit that leaves a lit channel's level as it was records nothing, even after a block.
- A trace stops short at a block that it doesn't name, even one that's the source. The cue after the
  last such block records the level.
- A block that a traced edit names doesn't stop that trace, and goes on inheriting the level.
- `cue 2-2` counts as a run, so it's a mistake with `trace`, `insert`, `block` and `unblock`.
- A channel that a relative change takes down to 0 is off, so a later `+N` leaves it off.
- The limit of 10,000 channels is on one list. A cue may record more, and `delete` takes them all.
- A cue-only edit leaves no mark in the list. Its restoring level is an ordinary level afterwards,
  and later inserts and deletes treat it as one, as on a tracking desk.
- All that follows a colon is the label, even if it ends in `block` or `cue-only`.
- A level that was added to protect a cue stays there, even if a later edit undoes the change or
  unblocks the cue.
- A block can itself be edited or deleted. Once it's deleted, it no longer stops anything.
- Cue numbers are decimals, so 1.10 is 1.1, and comes before 1.5.
- A comma always separates channels, so `1,024` is 1 and 24.
- A file has no mark for its end, so one that's cut short is accepted if what's left makes sense.
- Two levels for one channel in a cue are a mistake, and so is any control character but a tab.
- Lines end in LF or CR LF. Any other line break, such as a word processor's U+2028 or U+2029, is a
  mistake, even in a comment or a label.
- In the sheet and the summary, a label's tabs and text-direction characters are shown as U+FFFD.
  The revised list keeps them as they are, even when it's printed.
- "What changed" compares the looks of cues that have the same number, before and after all the
  edits. A cue that's deleted and inserted again counts as the same cue.
- In "What changed", neighbors are channels whose numbers differ by 1, so 1 and 3 aren't a range
  even if the show has no channel 2.
- With `--out`, the list is saved before anything is printed, so `| head` doesn't lose it.
- With `--out` and no edits, the list is saved in its tidy form.
- An `--out` that names an input is reported first, then a mistake in either file, and only then an
  output file that's there already. If `--out` only comes to lead to an input during the run, a
  mistake is reported before that.
- An input is the file that was read, even if it's renamed during the run, and also any file that
  has taken its name.
- `/dev/stdout`, `/dev/stderr` and a link straight to one need no `--force`, even if the shell has
  sent them to a file. But `--out f > f` does, since the shell has made `f` by then.
- Another descriptor, such as `/dev/fd/3`, needs no `--force` if it's a pipe or an empty file. It's
  refused if it's a file that isn't empty, and so is a link to it when it goes to any file, even
  with `--force`.
- Edits that are typed at a terminal can't go with `--out /dev/stdout`, as that's the same terminal.
- Without `--force`, a file that takes a new name during the run is kept, and the run is refused.
  That's so through a link too.
- A run with `--force` may exit with 2 and "it's busy" while another is saving to the same new name.
