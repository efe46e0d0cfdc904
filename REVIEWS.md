# Reviews

## 2027-01-07, at c01ae1a
No bug was found.

### What was tried
- About 53,000 commands against a cell-by-cell model in Python: paints of rings that cross and nest,
  `area` in cells and hectares, `patch`, `patches` and `check`, with and without a parcel. Pages
  were 256 to 65536 bytes, and the ground lay in the corners and the middle of the largest map too.
- Odd values of `--cell-cm` and `--at-least`, options in any order, odd names, links, pipes, a map
  inside another, a line of 84 MB, and the program piped into itself.
- 51 kills during a paint, 150 paints with a limit on file size, 200 damaged or cut files, and 60
  commands at once. Each polygon was whole or absent, and damage gave an error or the right answer.
- Speed, on 50,000 by 30,000 cells: 1,200 stands, 500,000 specks, a river, and a parcel of 200,000
  corners. No command took more than 10 s.

Power cuts and files that the user may not write weren't tried.

### For the owner to decide
These are all as README.md or NOTES.md says, except the last, but each could hurt a steward.

1. **A ring that's cut inside a number can look closed.** `0,1 40,1 40,20 0,15 0,1` has 660 cells.
   Cut to `0,1 40,1 40,20 0,1`, it paints 380 and exits with 0. So does a file that's cut between
   rings, which paints over a pond. Should a file have to say where it ends?
2. **A stray journal is applied to another map's file if that one's header is damaged.** With a
   journal left in map A, copy B's `pages` over A's. That's refused, rightly. Change byte 100 of it,
   and `area` gives A's totals with exit code 0. A paint then cut the file from 32,768 to 10,496
   bytes and removed the journal, before it reported damage. Should it stop first?
3. **An out-of-date header gives old totals with no warning.** After page 0 from before a paint was
   put back, `area` gave `wetland 852760` for 5071534, and exited with 0. `check` did find it.
4. **A copy by hard links isn't a backup.** After `cp -al h h2`, painting `h` changed `h2` too, with
   no warning. Should a paint refuse a file that has two names?
5. **The hectare lines needn't add up.** Four covers of 50 cells at `--cell-cm 500` are `0.13 ha`
   each, and `total 0.50 ha`. The ticket's rounding requires it, but a funder may ask. It's the open
   question in NOTES.md.
6. **A ring that's in a file twice cancels itself.** A parcel listed twice has `total 0`, and paints
   nothing, with exit code 0. Ground where two lots in one file overlap is left out in the same way.
7. **A very long edge is slow, even on an empty map.** `area --within` took 123 s for a triangle
   that's half of the largest map, and `patch --within` 60 s for one with sides of 100 million
   cells. With `--page-size 65536`, `patch` took 30 s on a winding corridor that `patches` did in 5.
8. **An option that's given twice keeps only the last, silently.** `paint m scrub --from a --from b`
   paints just `b`, and `area m --within a --within b` counts just `b`. Should that be refused?
