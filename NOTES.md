# Notes

## Rules that must always hold
1. A paint changes just the cells that are inside an odd number of its rings. Input with a ring that
   isn't closed changes nothing.
2. Four sibling squares with the same cover are always merged.
3. Areas are exact cell counts, and add up to the rectangle or the parcel that was asked for, or the
   whole map. The four lines that `area` prints add up exactly to its total, in cells or hectares,
   and no figure in hectares is off by as much as 0.01, whatever the sizes of the map and its cells.
4. A patch is all the cells that can be reached from the spot without leaving its cover, or the
   parcel if there is one. Each cell of a cover, in the parcel or else the map, is in exactly one of
   the patches that `patches` finds. So its total matches `area`, and `patch` at a listed cell gives
   the listed size.
5. A kill, a power cut or a full disk leaves a polygon complete or absent, and a polygon that was
   reported as painted stays painted. A paint that exits with 1 or 2, and doesn't say that it may
   have been saved, has painted nothing.
6. No page is lost or used twice: each is in the tree or free, and free pages are used again.
7. A damaged page is reported, and never turned into a wrong answer. The limit is a header that's
   intact but out of date, which can't be told from an older copy of the map. `area` with no corners
   reads nothing else, so it gives the older totals.
8. A journal only counts for the file that it was written for. Beside another map's file, or an
   earlier or later copy of its own, it stops every command until someone removes it. A damaged one
   never gives a wrong answer, and is never copied into the map, whichever of its blocks is out of
   date. These are the limits:
   - A file whose header is damaged is taken to be the journal's own.
   - A journal that's wholly replaced by an earlier one, as one of a single block can be, isn't
     called damaged. It's refused as another copy's, or if it's the last paint's, the later paint is
     absent.
   - A journal from the first version only knows its file by the size and the number of its pages.
   - The checksum of any earlier version's journal misses its headers. It's called damaged if its
     new header doesn't fit its pages. With an out-of-date old header, it's refused as another
     copy's, unless the map already has the new one, and then it does no harm.
   - If such a journal's paint and an earlier one each left one cover everywhere, the earlier one's
     header can make it, byte for byte, a sound journal of that other cover, and it then opens. The
     owner accepts that gap. Today's journals don't have it, and the next paint clears an old one
     away.
9. A parcel is just the cells that painting its rings would cover, and ground outside it never
   changes an answer about it.
10. A query answers from one state of the map, and prints nothing if it's refused or meets damage.
11. No query holds up a paint while it waits for its parcel or to print, or overtakes a paint that
    was already waiting when the query started.

## Other rules
### Rings and options
- A cell whose center is exactly on an edge belongs to the polygon to the east of that edge, so two
  polygons that share an edge leave no gap and don't overlap.
- A ring may cross itself. Ground that it encloses an even number of times is outside it.
- Corners on the command line are one ring, which needn't be closed. In a file, a ring of just one
  corner doesn't repeat it, so it's refused as not closed.
- A blank line may have any of Unicode's white space, and one comma, as a spreadsheet's empty row
  does. `,,` isn't blank.
- `corner N must be X,Y` counts the corners from the start of the input, through all its rings.
- Mistakes are reported in this order: one in an option, one in a file of rings, a map that can't be
  opened, the first corner given that's off the map, and a cell that's off the map or outside the
  parcel.
- An option that's given twice is refused even with the same value, and so are corners that are
  given with `--from` or `--within`.
- `--at-least` and `--cell-cm` take only digits, as a corner does, with any leading zeros.
  `--at-least` starts at 1, and has no upper limit.

### Reports
- A patch's first cell is the westernmost of its northernmost row. Patches of the same size are
  listed by first cell: north first, then west.
- The total in hectares is rounded from its exact count, with a half going up. Each cover is rounded
  down, and the hundredths that are still missing go one each to the covers that lost most, with
  ties to the earlier line.
- A cover with less than 0.01 hectare may be `0.00 ha`, like one with no cells, or `0.01 ha`. That
  depends on the other covers, so the same ground's figure can differ by 0.01 between two reports.

### Files
- The file doesn't shrink. Freed pages stay in it until a later paint needs them.
- A paint needs room for a second copy of the pages that it writes, until it ends.
- If a polygon reaches the journal but the disk is too full to copy it into place, it counts as
  painted: the command warns and exits with 0, and queries see it. The next paint finishes the copy
  first, even if it's then refused, and fails if it can't.
- Any failure of the commit says that the polygon may have been saved, even if it wasn't. So does a
  journal that doesn't read back just after its commit. A paint that says so, or is killed, may have
  happened, whole. Until the next paint, a power cut may then undo it, whole, even if a query has
  seen it.
- A journal has the permissions of the map's file.
- Earlier versions call this one's journals damaged, and leave them alone.
- A command keeps to the folder that it opened, even if that's moved or another takes its name. The
  folder may be reached through a link, but the files in it may not be links.
- Nothing repairs damage, since stewards keep copies. A command that needs a damaged page fails,
  even one that would paint over it. A query about a parcel needs only pages whose square has some
  of the parcel or of its rings.

### Waiting
- A query may also wait for paints that started after it, and see them, but not for ever.
- A paint that's stopped as it waits, as by Ctrl-Z, holds up later queries, but not other paints.
- A command that has waited ten seconds for the map says so on standard error.
