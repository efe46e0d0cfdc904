# Reviews

## 2027-01-07, at c01ae1a
No bug was found.

### What was tried
- About 53,000 commands against a cell-by-cell model in Python: paints of rings that cross and nest,
  `area` in cells and hectares, `patch`, `patches` and `check`, with and without a parcel. Pages
  were 256 to 65536 bytes, and the ground lay in the corners and the middle of the largest map too.
- Odd values of `--cell-cm` and `--at-least`, options in any order, odd names, links, pipes, a map
  inside another, a line of 84 MB, and the program piped into itself.
- 51 kills during a paint, 150 paints with a limit on file size, 200 damaged or cut files, and 60
  commands at once. Each polygon was whole or absent, and damage gave an error or the right answer.
- Speed, on 50,000 by 30,000 cells: 1,200 stands, 500,000 specks, a river, and a parcel of 200,000
  corners. No command took more than 10 s.

Power cuts and files that the user may not write weren't tried.

### For the owner to decide
These are all as README.md or NOTES.md says, except the last, but each could hurt a steward.

1. **A ring that's cut inside a number can look closed.** `0,1 40,1 40,20 0,15 0,1` has 660 cells.
   Cut to `0,1 40,1 40,20 0,1`, it paints 380 and exits with 0. So does a file that's cut between
   rings, which paints over a pond. Should a file have to say where it ends?
2. **A stray journal is applied to another map's file if that one's header is damaged.** With a
   journal left in map A, copy B's `pages` over A's. That's refused, rightly. Change byte 100 of it,
   and `area` gives A's totals with exit code 0. A paint then cut the file from 32,768 to 10,496
   bytes and removed the journal, before it reported damage. Should it stop first?
3. **An out-of-date header gives old totals with no warning.** After page 0 from before a paint was
   put back, `area` gave `wetland 852760` for 5071534, and exited with 0. `check` did find it.
4. **A copy by hard links isn't a backup.** After `cp -al h h2`, painting `h` changed `h2` too, with
   no warning. Should a paint refuse a file that has two names?
5. **The hectare lines needn't add up.** Four covers of 50 cells at `--cell-cm 500` are `0.13 ha`
   each, and `total 0.50 ha`. The ticket's rounding requires it, but a funder may ask. It's the open
   question in NOTES.md.
6. **A ring that's in a file twice cancels itself.** A parcel listed twice has `total 0`, and paints
   nothing, with exit code 0. Ground where two lots in one file overlap is left out in the same way.
7. **A very long edge is slow, even on an empty map.** `area --within` took 123 s for a triangle
   that's half of the largest map, and `patch --within` 60 s for one with sides of 100 million
   cells. With `--page-size 65536`, `patch` took 30 s on a winding corridor that `patches` did in 5.
8. **An option that's given twice keeps only the last, silently.** `paint m scrub --from a --from b`
   paints just `b`, and `area m --within a --within b` counts just `b`. Should that be refused?

## 2027-01-07, at 229f883
This looked where the review above didn't. It found three bugs. The first loses a map, but takes a
rare fault of the disk. The other two lose nothing.

### Bugs, worst first
1. **A journal with one out-of-date block gives wrong totals, and the next paint ruins the map.**
   `stop` kills a paint just after its commit, and `dd` stands for a disk that lost one write and
   kept that block of an earlier journal.

       stop() { strace -f -o /dev/null -e inject=ftruncate:signal=KILL landcover "$@"; }
       landcover create m --side 64
       stop paint m woodland 0,0 40,0 40,40 0,40
       cp m/journal old
       landcover paint m wetland 50,50 60,50 60,60 50,60
       stop paint m scrub 20,20 30,20 30,30 20,30
       dd if=old of=m/journal bs=4096 skip=2 seek=2 count=1 conv=notrunc
       landcover area m
       landcover paint m meadow 0,0 1,0 1,1

   - Right: both commands say that the journal is damaged, and change nothing. README.md says that a
     damaged journal gives no wrong answer, and stops a paint before anything has changed. `area`
     does refuse it if block 1 is swapped instead.
   - Seen: `area` exited with 0 and gave `wetland 0`, though 100 cells had been reported as painted.
     The paint changed `pages`, removed the journal, and only then reported damage. From then on
     `check` and `patch` failed with `page 1 has the wrong checksum`, and `area` still gave
     `wetland 0`. Until that paint, `pages` was sound: with the journal removed, it passed `check`.
2. **`check` holds the map while its answer waits on a terminal.** Pause a terminal with Ctrl-S, and
   have `check m` print to it. From elsewhere, run `paint m scrub 0,0 8,0 8,8`, and then `area m`.
   - Right: both finish at once. README.md and rule 14 of NOTES.md say that a query doesn't hold the
     map while it waits for its answer to be read. `area`, `patch` and `patches` don't.
   - Seen: both were still waiting after 60 s, and ended only after Ctrl-Q. A full pipe is fine.
3. **A query can overtake a paint that's waiting.** After `create q --side 16777216`, start these
   half a second apart, so that the first is still running when the last starts:

       landcover paint q scrub 0,0 9000001,8000003 0,9000001 &
       landcover area q &
       landcover paint q wetland 100,0 110,0 110,10 100,10 &
       landcover area q 100,0 110,10

   - Right: the last gives `wetland 100`. NOTES.md says that queries that start while a paint is
     waiting for the map wait for that paint.
   - Seen: `wetland 0`, in 10 runs of 10. Without the first `area`, it was `wetland 100` in all 10.

### What else was tried
- 3,530 paints of the real program, with an error or a signal at each of its file operations, with
  and without an earlier journal. Each polygon was whole or absent, as its exit code and message
  said, and a second run finished it. A read-only disk stopped a paint with nothing changed.
- 800 files as a power cut might leave them while a journal is applied, with parts old, new, garbled
  or cut off. All gave the right answers, and were recovered byte for byte.
- A map of 4.8 GB, which was painted again, queried and checked. Mottled ground on 50,000 by 30,000
  cells, in 89 MB, where `patches` took 4 s and `patch` at most 14 s.
- Closed standard streams, empty arguments, paths with `..` or that aren't UTF-8, and rings with
  UTF-16, zero bytes, a second byte-order mark or old Mac line ends. Each was read rightly or
  refused.

The files' real permissions weren't tried, since the review ran as root. Nor was a real power cut.

### For the owner to decide
The eight cases above are still open, and these are new.

9. **Putting a backup back doesn't always undo an interrupted paint.** Copy `m` to `bak`, interrupt
   a paint just after its commit, and run `cp -r bak/. m/`. README.md says that the map is then
   refused until the journal is removed. But this is the very file that the journal was written for,
   so the paint counted: `area m` gave `woodland 700` and exited with 0, where the backup has 1600.
   Should README.md tell stewards to remove the old folder first?
10. **Paints that wait can land in another order than they were started in,** as NOTES.md says.
    Woodland, wetland and then scrub were painted on one square, behind a long paint. It ended as
    wetland in 6 runs of 12, so a correction can be lost under the mistake that it was for.
11. **A paint says that it's saved if `pages` is replaced by `mv` as it runs.** It exited with 0,
    with `the polygon is saved, but it's still in the journal`. The map was then refused, with the
    advice to remove that journal, which would drop the polygon. With `cp` in place of `mv`, the
    paint exits with 1. Should it here too?
