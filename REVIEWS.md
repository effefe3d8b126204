# Reviews

## 2027-01-06, at d96ce6f

No bug found.

### What I tried
- The 24 given cases, and 10,000 random shows of up to 12 cues and 10 edits, against a model of my
  own. They mixed every kind of edit with blocks, runs, lists, relative levels, `cue-only` and
  `trace`. All the output matched, and each revised list gave the same sheet when it was read again.
- Odd text: a byte-order mark, CR LF, a lone CR, no-break spaces, bad UTF-8, labels with `#`, `:`
  and keywords, the largest cue and channel numbers, misplaced `trace`, swapped files, and the
  output piped back in. Each was read rightly or refused.
- `--out` to links, loops, folders, streams and an input by other names. Twelve runs at once to one
  new name, of which just one saved. 150 runs killed at different times, each of which left the old
  file or the new.
- Size: 20 traces of 10,000 channels on 2,000 cues took 2 s, 20,000 edits on 1,000 cues 0.4 s, and
  10,000 edits on 100,000 cues 6 s.

### For the owner to decide
I saw each of these. All but the last are described in README.md or NOTES.md. A `/` is a new line.

1. **A trace doesn't change a source that's a block.** With `cue 1 block / 1 @ 50 / cue 2 / cue 3`,
   `cue 3 set 1 @ 70 trace` leaves cue 1 at 50, and records 70 in cue 2. The summary says so. The
   ticket says that the source changes, and SPEC.md only protects a block from edits to *earlier*
   cues. So where the block is itself the source, you may want it changed. If acts open with a
   block, the light now jumps one cue into the act. This is part of the open question in NOTES.md.
2. **A later delete lets a cue-only change run on.** With `cue 1 / 1 @ 50 / cue 2 / cue 3 / cue 4`,
   the edits `cue 2 set 1 @ 70 cue-only / cue 3 delete` leave cue 4 at 70, since the restoring level
   goes with cue 3. Only "What changed" shows it. A cue inserted after cue 2 gets the 70 too.
3. **`cue 2: Act two block` isn't a block,** and there's no warning. The sheet's heading still ends
   in "block", while earlier edits run through the cue.
4. **Through a link to a file that isn't there yet, runs at once replace each other's list,**
   without `--force`. Of eight such runs, two to four exited with 0, though only one list is left.
5. **Two streams that NOTES.md seems to allow are refused,** even with `--force`. One is
   `--out /dev/fd/3 3>> log` if `log` isn't empty, and the other is a link to `/dev/fd/3` when that
   goes to a file. Both exit with 2 and "access is denied", and nothing is lost.

## 2027-01-06, again, at fae2b90

One bug found. It loses data, but needs an unlikely change to the folder during the run.

### Bug: with `--force`, an input is overwritten if `--out` becomes a link to it during the run
    printf '# my notes\ncue 1\n1 @ 50\n' > show
    mkfifo edits
    ./cuesheet show edits --out new --force &
    { ln -s show new; echo 'cue 1 set 1 @ 70'; } > edits
    wait $!

- **The right answer** is exit code 2, with `show` as it was. Rule 8 in NOTES.md says that the files
  that a run reads are never overwritten, even with `--force`. The link is there before the run gets
  its first edit.
- **The program** exited with 0 and no warning. `show` then held the revised list, and its comment
  and its level of 50 were gone.
- The pipe only fixes the timing. With two ordinary files, a link to the edits that was made 2 s
  into a slow run had the edits replaced in the same way. Without `--force`, the run is refused.
  README.md says that the check comes before the inputs are read, but not that this can follow.

### What I tried
I looked where the review above didn't, and its five points stand. All of this went rightly:

- 3,000 random shows of up to 40 cues and 25 or so edits, with scattered channels and reused cue
  numbers. "What changed" matched the sheets before and after. Running the edits in two batches,
  through the revised list, gave the same sheet and list as running them in one.
- 20,000 pairs of files, with one damaged or cut short. None caused a panic. Each refusal was one
  line, with nothing printed, and each accepted list gave the same sheet when it was read again.
- Command lines with `-`, empty names and repeated options. `--out` with a trailing slash, `..`
  through a missing or linked folder, a name of 255 bytes, and one that isn't UTF-8.
- Saves that fail partway, closed or full streams, unopened descriptors, a terminal, file modes, and
  a file that arrives while the edits are being read. A failed save kept the old file.
- Other large shapes: 100 relative edits of a million recorded levels took 12 s, 50,000 inserts at
  the front 6 s, and deleting 1,999 cues, as a run or one by one, under 1 s.

### For the owner to decide
I saw each of these, and count none as a bug.

1. **A relative edit is slow for channels that the show doesn't use,** as when `1-10000` stands for
   "everything". Take 2,000 cues that each record `1-512 @ 50`. Then 200 lines of
   `cue 1000 set 1-10000 @ +1` took 70 to 80 s, while `1-512` gave the same result in 0.5 s. On 500
   cues, 50 such edits took 2.5 s.
2. **`1,024 @ 5` sets channels 1 and 24,** with no warning, since a channel may start with 0.
3. **A file that's cut short can be accepted.** `1 @ 50` cut to `1 @ 5`, with no line ending, is
   read as 5. The format has no mark for its end.
4. **Edits typed at a terminal can't go with `--out /dev/stdout`.** `show /dev/stdin --out
   /dev/stdout` exits with 2 and "--out would overwrite an input", as both are the same terminal.

## Since then
The owner has settled all of the points above. The overwritten input, the runs through a link and
the slow edits are fixed. The rest stay as they were, and are rules in NOTES.md.
