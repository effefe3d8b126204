# Reviews

## 2027-01-06, at d96ce6f

No bug found.

### What I tried
- The 24 given cases, and 10,000 random shows of up to 12 cues and 10 edits, against a model of my
  own. They mixed every kind of edit with blocks, runs, lists, relative levels, `cue-only` and
  `trace`. All the output matched, and each revised list gave the same sheet when it was read again.
- Odd text: a byte-order mark, CR LF, a lone CR, no-break spaces, bad UTF-8, labels with `#`, `:`
  and keywords, the largest cue and channel numbers, misplaced `trace`, swapped files, and the
  output piped back in. Each was read rightly or refused.
- `--out` to links, loops, folders, streams and an input by other names. Twelve runs at once to one
  new name, of which just one saved. 150 runs killed at different times, each of which left the old
  file or the new.
- Size: 20 traces of 10,000 channels on 2,000 cues took 2 s, 20,000 edits on 1,000 cues 0.4 s, and
  10,000 edits on 100,000 cues 6 s.

### For the owner to decide
I saw each of these. All but the last are described in README.md or NOTES.md. A `/` is a new line.

1. **A trace doesn't change a source that's a block.** With `cue 1 block / 1 @ 50 / cue 2 / cue 3`,
   `cue 3 set 1 @ 70 trace` leaves cue 1 at 50, and records 70 in cue 2. The summary says so. The
   ticket says that the source changes, and SPEC.md only protects a block from edits to *earlier*
   cues. So where the block is itself the source, you may want it changed. If acts open with a
   block, the light now jumps one cue into the act. This is part of the open question in NOTES.md.
2. **A later delete lets a cue-only change run on.** With `cue 1 / 1 @ 50 / cue 2 / cue 3 / cue 4`,
   the edits `cue 2 set 1 @ 70 cue-only / cue 3 delete` leave cue 4 at 70, since the restoring level
   goes with cue 3. Only "What changed" shows it. A cue inserted after cue 2 gets the 70 too.
3. **`cue 2: Act two block` isn't a block,** and there's no warning. The sheet's heading still ends
   in "block", while earlier edits run through the cue.
4. **Through a link to a file that isn't there yet, runs at once replace each other's list,**
   without `--force`. Of eight such runs, two to four exited with 0, though only one list is left.
5. **Two streams that NOTES.md seems to allow are refused,** even with `--force`. One is
   `--out /dev/fd/3 3>> log` if `log` isn't empty, and the other is a link to `/dev/fd/3` when that
   goes to a file. Both exit with 2 and "access is denied", and nothing is lost.
