# landcover

Keeps a map of meadow, woodland, wetland and scrub as a quadtree in a paged file. A square is
quartered only where the ground varies, so a map's size on disk and the time that a command takes
follow the length of its boundaries, and not its area. A map can be up to 2^30 cells on a side.

## Using it
`stet build -o landcover` builds it.

    $ ./landcover create preserve --side 1024
    $ ./landcover paint preserve scrub 0,0 512,512 0,512
    130816 cells changed to scrub
    $ echo 0,300 1024,300 1024,310 0,310 0,300 | ./landcover paint preserve wetland --from -
    10240 cells changed to wetland
    $ ./landcover area preserve 0,290 10,310
    meadow 0
    woodland 0
    wetland 100
    scrub 100
    total 200
    $ ./landcover patch preserve 0,200
    scrub 44850
    $ ./landcover check preserve
    side 1024
    squares 3592
    tree-pages 1
    free-pages 0

A point is `X,Y`, counted east and south from the map's northwest corner. The corners of polygons
and rectangles are on the lines between cells, from 0 to the side, so `0,0` and `2,3` enclose six
cells. `patch` takes a cell, which is named by its northwest corner. `area` with no corners totals
the whole map. `--help` lists the options. One that's given twice is refused, even with the same
value, before anything is read or made.

`--from` reads one or more rings from a file, or from standard input, with blank lines between them.
A line with just a comma, like a spreadsheet's empty row, is blank too. A cell is painted if its
center is inside an odd number of the rings. So rings that lie apart are all painted, and a ring
within another leaves a hole, like the pond in this wood:

    $ cat wood
    600,600 660,600 660,660 600,660 600,600

    610,640 620,640 620,650 610,650 610,640
    $ ./landcover paint preserve woodland --from wood
    3500 cells changed to woodland

The rings' order, their direction and where each starts make no difference. A ring that's listed
twice cancels itself, and so does ground where two lots in one file overlap.

Each of those rings has to end by repeating its first corner, or nothing is painted. That catches
most files that are cut short. But one that's cut between rings, or inside a number, can look whole,
as when `0,15` is cut to a first corner of `0,1`, and what's left is painted. Corners on the command
line are one ring, which needn't be closed.

### A parcel's report
`area`, `patch` and `patches` keep to a parcel if they're given `--within FILE`, or `--within -` for
standard input. It's read as `--from` is, and the parcel is the cells that painting it would cover.

    $ cat lot
    100,200 400,200 400,400 100,340 100,200
    $ ./landcover area preserve --within lot
    meadow 19145
    woodland 0
    wetland 3000
    scrub 28885
    total 51030
    $ ./landcover patches preserve scrub --within lot
    14950 at 100,200 box 100,200 299,300
    13935 at 100,310 box 100,310 399,400
    total 28885 in 2 patches
    $ ./landcover patches preserve meadow --within lot --at-least 5000
    15050 at 200,200 box 200,200 400,300
    smaller 4095 in 1 patch
    total 19145 in 2 patches
    $ ./landcover patch preserve 100,200 --within lot
    scrub 14950

`patches` lists every patch of a cover, in the parcel or else on the whole map. A line has the
patch's cells, its first cell, which is the westernmost of its northernmost row, and the corners of
the smallest rectangle that holds it, as `area` takes them. The largest comes first, and ties go by
first cell: north first, then west. `--at-least N` lists only those of N cells or more, and sums the
rest as `smaller`. `total` counts them all.

Ground that's only joined by way of the outside is two patches, and `patch` refuses a cell that's
outside the parcel. `area` takes corners or a parcel, and not both.

### Hectares
`area --cell-cm N` says that a cell is N centimeters on a side, from 1 to 10000, and gives hectares
in place of cells, for the whole map, a rectangle or a parcel. The size isn't saved in the map, and
corners are still counted in cells. With cells of 5 meters:

    $ ./landcover area preserve --within lot --cell-cm 500
    meadow 47.87 ha
    woodland 0.00 ha
    wetland 7.50 ha
    scrub 72.21 ha
    total 127.58 ha

The four lines add up to the total, which is rounded to two places from its exact count, with a half
going up. Each cover is rounded down, and the hundredths that are still missing go one each to the
covers that lost most, with ties to the earlier line. So four covers of 0.125 hectare are 0.13,
0.13, 0.12 and 0.12, and a cover with no cells is always `0.00 ha`.

### Failures and copies
It exits with 2 for a mistake in what it was asked, and with 1 if a file can't be read or written or
the map is damaged. If it can't print its answer, it exits with 101, though a paint is still saved.
Commands may run at the same time: a paint waits until it has the map to itself, and a query waits
for every paint that was already waiting. A query, including `check`, doesn't hold the map while it
waits for its parcel, or for its answer to be read. Waiting paints land in no set order, so let one
end before you correct it.

If the disk fails just as a paint is committed, it exits with 1, and its message ends with `the
polygon may have been saved, so run the same paint again`. The second run only counts the cells that
were left to change, which may be none. Any other paint that exits with 1 or 2 has painted nothing.

To copy a map, copy its whole folder to a new name while nothing is painting. Don't copy by hard
links, since a paint changes the file in place. To restore a backup, remove the map's folder first.
Copying over it can keep an interrupted paint, and isn't always refused. Never replace a map's files
while a command runs.

## What's proved
The proofs start once the command line and any file of rings have been read, and stop where the map
becomes bytes. Those about answers cover commands that succeed. They don't show that a command ends,
or that it can't fail or panic. That a kill leaves a polygon complete or absent is only tested.

About the answers:
- Four sibling squares with the same cover are always merged, and a square that's quartered has more
  than one cover. No tree that breaks this can be built, or read from a page.
- The cells that `area` counts add up to all of the rectangle or the parcel that was asked for, or
  the whole map. Without `--cell-cm`, it prints those counts.
- With `--cell-cm`, it prints the total in hectares to the nearest hundredth, with a half going up,
  and the four covers add up to exactly that. No figure is off by as much as 0.01 hectare. The
  covers that are rounded up are those that would lose most, with ties to the earlier line.
- `patches` sorts its patches largest first, with ties by first cell, and prints nothing until it
  has found them all. Printing that list is only tested, including which patches `--at-least` leaves
  out, and the sums for `smaller` and `total`.

The next rules assume that whatever is stored reads back as it was written, and that's only tested.
It applies to the map's header and pages, and to the pages that a query makes in memory.
- A paint gives its cover to each cell whose center is inside an odd number of its rings, and
  changes no other cell. The count that it prints is the number of cells that changed.
- Each count that `area` makes is the exact number of cells with that cover in the rectangle or the
  parcel, after any number of paints.
- `patch` prints the cell's cover, and the exact number of cells that can be reached from it across
  shared sides without leaving that cover or the parcel.
- Each cell of the cover, in the parcel or else the map, is in exactly one of the patches that
  `patches` finds, and no other cell is in any. Each patch has the right first cell and rectangle,
  and the size that `patch` gives. Their sizes add up to `area`'s count.
- A parcel is the cells that painting its rings would cover, and ground outside it doesn't change
  those answers.

About refusals and files:
- A rectangle, a polygon, a parcel or a cell that's off the map is refused and never clipped, and
  none that's on the map is refused as being off it. A cell on the map is refused as outside a
  parcel just when it is. Which corner the message names is only tested.
- A file's rings have to be closed. It's proved that each ring that's used ends with its first
  corner. That those are the file's own rings, and that one open ring stops them all, is only
  tested.
- A paint only succeeds once it has committed its journal, the file that holds its changes, by
  renaming it and syncing that to the disk. It first applies any journal that it finds left behind.
- A paint that fails once it has tried to commit exits with 1, and says that the polygon may have
  been saved. That leaves out a panic, or a failure to print. That other failures don't say so, and
  have painted nothing, is only tested.
- `area`, `patch`, `patches` and `check` never change a file, whatever was left in the folder.
- `create` never replaces a file, and makes no map where it finds a journal.

## What's checked at run time
Each page of the tree or the free list that's read has to match the checksum that its parent keeps,
and the compiler checks that nothing reads one in another way. A page of the tree has to match the
areas too. The header and the journal have checksums of their own. `check` reads the whole tree and
the free list, and makes sure that each page is in just one of them.

## What's only tested
- That a kill, a power cut or a failing disk leaves a polygon complete or absent, and that a second
  failure during the recovery loses nothing. That's tried at a paint's file operations on a
  simulated disk, and the first part also by killing the real program.
- That a paint whose disk fails has painted nothing, unless it succeeds or says that it may have
  been saved.
- That the header and the pages read back as they were written: their format, the free list and the
  journal. Each layout is pinned byte for byte, and src/golden has a map and journals from earlier
  versions, which still have to open.
- That a damaged page or journal gives an error and no wrong answer, and stops a paint that needs it
  before anything has changed. That includes a journal with any block from an earlier one. NOTES.md
  says what can't be told from a sound journal.
- That a journal is refused beside another file, if that one's header is intact, and that a command
  keeps to one map if its folder is moved or replaced.
- That no page is lost or used twice, and that commands at the same time act as if they took turns.
- That a query doesn't overtake a waiting paint, or hold one up while it waits for a pipe or a
  paused terminal, and that neither queries nor paints can keep the other kind waiting for ever.
- That a list with no parcel reads no page twice, and that a parcel's queries don't read the rest of
  the map.
- That sound requests succeed, reading the command line and a file of rings, the other messages and
  exit codes, and what `check` prints.

## Speed
A triangle with sides of about 10 million cells makes 70 million squares in a 59 MB file. Painting
it took 3.5 s and 13 MB of memory, a rectangle's areas 0.01 s, and its patch 8 s and 55 MB.

A patch that keeps winding back through more pages than are cached is slower. A corridor one cell
wide, which crossed a map of 131,072 cells 200 times, took 94 s, and larger pages make that worse.
A patch that runs along the line between two large squares takes more memory: a stream two cells
wide, along the middle of a map of 8 million cells on a side, took 33 s and 500 MB.

`patches` takes one pass, however its patches wind. With 1,000 stands on 50,000 by 30,000 cells, it
listed 1,870 patches of meadow in 0.7 s and 13 MB, with or without a parcel around them. A million
small patches took 1.4 s and 140 MB, the triangle 3 s and 42 MB, and the stream 2 s and 400 MB.

A parcel costs what its edge does. For a triangle with sides of 9 million cells, `area` took 2 s and
13 MB, `patches` 5 s and 66 MB, and `patch` 14 s and 120 MB. `patch` and `patches` go along all of
the edge that crosses their cover, even for a small patch.
