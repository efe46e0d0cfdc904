# landcover

landcover is a command for the stewards of a land trust, who record which ground is meadow,
woodland, wetland or invasive scrub. A steward paints surveyed polygons onto a map, and then asks
how much of each cover a parcel has, and where its connected patches are.

## Keeping a map
Build the program with `stet build -o landcover`, and put it on your PATH. The examples run in
order, in an empty folder.

    $ landcover create preserve --side 1024
    $ landcover paint preserve scrub 0,0 512,512 0,512
    130816 cells changed to scrub
    $ landcover paint preserve wetland 0,300 1024,300 1024,310 0,310
    10240 cells changed to wetland
    $ landcover area preserve 0,290 10,310
    meadow 0
    woodland 0
    wetland 100
    scrub 100
    total 200
    $ landcover patch preserve 0,200
    scrub 44850

`create` makes a map in a folder, and never replaces one. A map is a square of cells, whose side is
a power of two up to 2^30, so land of another shape takes a corner of one. It starts as meadow,
unless `--cover` names another cover. `--page-size` sets the size of the pieces in which its file is
read and written. That's a power of two from 256 to 65536 bytes, and the usual 4096 suits most maps.

A point is `X,Y`, counted east and south from the northwest corner. Corners lie between cells, so
`0,0` and `2,3` enclose six, and a cell is named by its northwest corner. `area` totals a rectangle,
or the whole map if it's given no corners. `patch` measures the connected ground around a cell.
`--help` lists the options, and one that's given twice is refused.

### Polygons from a file
`--from` reads rings of corners from a file, or from standard input if that's `-`, with blank lines
between them. A cell is painted if its center is inside an odd number of the rings, so this wood
keeps its pond:

    $ echo 600,600 660,600 660,660 600,660 600,600 > wood
    $ echo >> wood
    $ echo 610,640 620,640 620,650 610,650 610,640 >> wood
    $ landcover paint preserve woodland --from wood
    3500 cells changed to woodland

A ring that's listed twice cancels itself, and so does ground where two lots in one file overlap.
Each ring in a file has to end by repeating its first corner, or nothing is painted. But a file
that's cut between rings, or inside a number, can still look whole, and what's left is painted.

### A parcel's report
`area`, `patch` and `patches` keep to a parcel if `--within` gives its rings, which are read as
for `--from`. Ground that's only joined by way of the outside is then two patches.

    $ echo 100,200 400,200 400,400 100,340 100,200 > lot
    $ landcover area preserve --within lot --cell-cm 500
    meadow 47.87 ha
    woodland 0.00 ha
    wetland 7.50 ha
    scrub 72.21 ha
    total 127.58 ha
    $ landcover patches preserve meadow --within lot --at-least 5000
    15050 at 200,200 box 200,200 400,300
    smaller 4095 in 1 patch
    total 19145 in 2 patches

`--cell-cm` gives hectares in place of cells, for cells that are from 1 to 10000 centimeters on a
side. The map doesn't save that size. `patches` lists a cover's patches, largest first. Each line
has a patch's size, its first cell, and the corners of the smallest rectangle that holds it.
`--at-least` leaves out the smaller patches, and sums them on one line.

### Checking and copying
`check` reads the whole map, and fails if it finds damage.

    $ landcover check preserve
    side 1024
    squares 3769
    tree-pages 1
    free-pages 0

The map is kept as a quadtree, in which a square is quartered only where the ground varies.
`squares` counts the squares of one cover that result, `tree-pages` counts the pages that hold them,
and `free-pages` counts those that later paints can use again.

To back up a map, copy its whole folder while nothing is painting. Don't use hard links, since a
paint changes the file in place. To restore a backup, remove the map's folder first, since copying
over it can keep an interrupted paint, and isn't always refused. Never replace a map's files while a
command runs.

### When a command fails or waits
A command exits with 2 for a mistake in what it was asked, and with 1 if a file can't be read or
written or the map is damaged. Such a paint has painted nothing, unless it says that the polygon may
have been saved. Then run it again, which is harmless. A command that can't print its answer exits
with 101, though a paint is still saved.

Commands may run at the same time, and take turns. Waiting paints land in no set order, so let one
end before you correct it.

## What's proved
The proofs start once the command line and any file of rings have been read, and stop where the map
becomes bytes. Those about answers cover commands that succeed, and don't show that a command ends,
or can't fail or panic. Those about a map's cells assume that its header and pages, even the ones
that a query makes in memory, read back as they were written.

- A paint gives its cover to just the cells inside its polygon, and prints how many changed.
- Four sibling squares with the same cover are always merged.
- `area` counts each cover's cells exactly, and they add up to the rectangle, the parcel or the map.
- In hectares, the total is the nearest hundredth, and the covers add up to it. No figure is off by
  as much as 0.01, and the covers that would lose most are the ones that are rounded up.
- `patch` counts just the cells that can be reached across shared sides, within the cover and any
  parcel.
- `patches` finds each cell of the cover in exactly one patch, and gets each patch's size, first
  cell, rectangle and place in the list right.
- A parcel is the cells that painting it would cover, and ground outside it changes no answer.
- A corner or a cell is refused as off the map, or a cell as outside the parcel, just when it is.
  No ring from a file is used unless it's closed.
- A paint only succeeds once it has committed its journal, the file that holds its changes, and it
  first applies any journal that was left behind. If it fails once it has tried to commit, other
  than by a panic or a failure to print, it says that the polygon may have been saved.
- Queries never change a file, and close the map before they print an answer. `create` never
  replaces a file, and makes no map where it finds a journal.

Damage is checked for as the program runs. The header, the journal and each page that's read have to
match a checksum.

## What's only tested
- A kill, a power cut or a failing disk leaves a polygon complete or absent, even during a recovery.
  That's tried on a simulated disk, and by killing the real program.
- A failed paint that doesn't say that it may have been saved has painted nothing.
- Headers, pages and journals read back as they were written, including those of earlier versions.
  No page is lost or used twice.
- A damaged page, or a damaged or misplaced journal, gives an error and no wrong answer, and stops a
  paint that needs it before anything has changed. NOTES.md says what can't be detected.
- Commands at the same time act as if they took turns, and neither queries nor paints can keep the
  other kind waiting for ever. A query doesn't overtake a waiting paint, or hold one up while it
  waits for a pipe or a terminal. A command keeps to one map if its folder is moved or replaced.
- A list with no parcel reads no page twice, and a parcel's queries don't read the rest of the map.
- Sound requests succeed, and the command line and files of rings are read correctly. `patches` and
  `check` print the right lines, and the other messages and exit codes are right.

## Speed
Time and space follow the length of a map's boundaries, and not its area. A triangle with sides of
10 million cells took 3.5 s to paint, and 59 MB on disk. A rectangle's areas then took 0.01 s, and
the triangle's patch took 8 s. A million small patches were listed in 1.4 s, with 140 MB of memory.

Three things cost more:
- `patch` is slow on ground that keeps winding back. A corridor one cell wide, which crossed a map
  of 131,072 cells 200 times, took 94 s, and larger pages make that worse. `patches` takes one pass.
- A patch along the line between two large squares takes memory. A stream two cells wide, along the
  middle of a map of 8 million cells on a side, took `patch` 33 s and 500 MB, and `patches` 2 s and
  400 MB.
- A parcel costs what its edge does, even for a small patch. For a triangle with sides of 9 million
  cells, `area` took 2 s, `patches` took 5 s, and `patch` took 14 s and 120 MB.
