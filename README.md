# landcover

Keeps a map of meadow, woodland, wetland and scrub as a quadtree in a paged file. A square is
quartered only where the ground varies, so a map's size on disk and the time that a command takes
follow the length of its boundaries, and not its area. A map can be up to 2^30 cells on a side.

## Using it
`stet build -o landcover` builds it.

    $ ./landcover create preserve --side 1024
    $ ./landcover paint preserve scrub 0,0 512,512 0,512
    130816 cells changed to scrub
    $ echo 0,300 1024,300 1024,310 0,310 | ./landcover paint preserve wetland --from -
    10240 cells changed to wetland
    $ ./landcover area preserve 0,290 10,310
    meadow 0
    woodland 0
    wetland 100
    scrub 100
    total 200
    $ ./landcover patch preserve 0,200
    scrub 44850
    $ ./landcover check preserve
    side 1024
    squares 3592
    tree-pages 1
    free-pages 0

A point is `X,Y`, counted east and south from the map's northwest corner. The corners of polygons
and rectangles are on the lines between cells, from 0 to the side, so `0,0` and `2,3` enclose six
cells. `patch` takes a cell, which is named by its northwest corner. `area` with no corners totals
the whole map. `--help` lists the options.

It exits with 2 for a mistake in what it was asked, and with 1 if a file can't be read or written or
the map is damaged. Commands may run at the same time: a paint waits until it has the map to itself.
To copy a map, copy its whole folder while nothing is painting.

## What's proved
- Four sibling squares with the same cover are always merged, and a square that's quartered has more
  than one cover. No tree that breaks this can be built, or read from a page.
- The areas that a query finds add up to the cells of its rectangle.
- Provided that each page reads back as it was written:
  - A paint that succeeds gives a tree in which every cell whose center is inside the polygon has
    the new cover, and every other cell has its old one.
  - Each area that a query finds is the exact number of cells with that cover in its rectangle,
    after any number of paints.
- A paint only succeeds after its journal has been committed by a durable rename.

## What's checked at run time
Each page that's read has to match the checksum that its parent keeps, and a page of the tree has to
match the areas too. The header and the journal have checksums of their own. `check` reads the whole
tree and the free list, and makes sure that each page is in just one of them.

## What's only tested
- That a kill, a power cut or a failing disk leaves a polygon complete or absent. That's tried at a
  paint's file operations on a simulated disk, and by killing the real program.
- That pages read back as they were written: their format, the free list and the journal.
- The sizes of patches, against a walk from cell to cell.
- That no page is lost or used twice, and that commands at the same time act as if they took turns.
- The command line, and what's printed.

## Speed
A triangle with sides of about 10 million cells makes 70 million squares in a 59 MB file. Painting
it took 3.5 s and 13 MB of memory, a rectangle's areas 0.01 s, and its patch 8 s and 55 MB.

A patch that keeps winding back through more pages than are cached is slower. A corridor one cell
wide, which crossed a map of 131,072 cells 200 times, took 94 s.
