# Notes

## Open questions about the spec
- Is `cue 2-2 block` allowed? The ticket says that `cue 2-2` is `cue 2`, and also that a run with
  `insert`, `block` or `unblock` is a mistake. For now it's a mistake, as it always has been.

## Rules that must always hold
1. The sheet shows each channel at the level that was last recorded for it, or off if there's none,
   and names the cue that recorded it.
2. An edit never changes the look of an earlier cue, or of a block that it doesn't name, even in
   channels that the block inherited or that were off. A run names every cue in it.
3. My ordinary edit carries forward from the last cue that it names, up to the next block or that
   channel's next recorded level, and changes no other cue and no other channel.
4. My cue-only edit changes the look of no cue but those that it names.
5. An edit never overwrites or removes a level that I recorded in a cue that it doesn't name.
6. The revised list, when it's read again, gives the sheet that I was shown.
7. A file that was there before the run is never overwritten, unless I name it with `--out` and also
   give `--force`.
8. The files that a run reads are never overwritten, and a mistake in either writes nothing, even
   with `--force`.
9. A relative change moves each named channel in each named cue just once, however many cues it's
   inherited through, and never lights a channel that was off there.
10. No cue in a run but the first gains a level of its own, so my tracking survives.

## Other rules
- The sheet lists the channels that some cue of the revised list records, in ascending order.
- An edit that changes no level adds no restoring level. Nor does a run that leaves its last cue's
  level as it was.
- A relative change that moves nothing is accepted, and counts as an edit.
- A channel that a relative change takes down to 0 is off, so a later `+N` leaves it off.
- The limit of 10,000 channels is on one list. A cue may record more, and `delete` takes them all.
- A cue-only edit leaves no mark in the list. Its restoring level is an ordinary level afterwards,
  and later inserts and deletes treat it as one, as on a tracking desk.
- All that follows a colon is the label, even if it ends in `block` or `cue-only`.
- A level that was added to protect a cue stays there, even if a later edit undoes the change or
  unblocks the cue.
- A block can itself be edited or deleted. Once it's deleted, it no longer stops anything.
- Cue numbers are decimals, so 1.10 is 1.1, and comes before 1.5.
- Two levels for one channel in a cue are a mistake, and so is any control character but a tab.
- Lines end in LF or CR LF. Any other line break, such as a word processor's U+2028 or U+2029, is a
  mistake, even in a comment or a label.
- In the sheet and the summary, a label's tabs and text-direction characters are shown as U+FFFD.
  The revised list keeps them as they are, even when it's printed.
- "What changed" compares the looks of cues that have the same number, before and after all the
  edits. A cue that's deleted and inserted again counts as the same cue.
- In "What changed", neighbors are channels whose numbers differ by 1, so 1 and 3 aren't a range
  even if the show has no channel 2.
- With `--out`, the list is saved before anything is printed, so `| head` doesn't lose it.
- With `--out` and no edits, the list is saved in its tidy form.
- An `--out` that names an input is reported first, then a mistake in either file, and only then an
  output file that's there already.
- `/dev/stdout`, `/dev/stderr`, `/dev/fd/N` and a link straight to one need no `--force`, even if
  the shell has sent them to a file. But `--out f > f` does, since the shell has made `f` by then.
- Without `--force`, a file that takes a new name during the run is kept, and the run is refused.
  Through a link that led to no file, one that arrives during the save itself is replaced.
- A run with `--force` may exit with 2 and "it's busy" while another is saving to the same new name.
