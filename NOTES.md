# Notes

## Open questions
- Is it acceptable that a journal left by an earlier version can, rarely, be damaged and look sound?
  If its paint and an earlier one each left one cover everywhere, the earlier one's header can make
  it, byte for byte, a sound journal of that other cover. It then opens, since sound journals must.
  This version's journals have no such gap, and the next paint clears an old one away.

## Rules that must always hold
1. A paint changes just the cells that are inside an odd number of its rings.
2. Four sibling squares with the same cover are always merged.
3. Areas are exact cell counts, and add up to the rectangle or the parcel that was asked for, or the
   whole map. Hectares are worked out from those counts.
4. A patch is all the cells that can be reached from the spot without leaving its cover, or the
   parcel if there is one.
5. A kill, a power cut or a full disk leaves a polygon complete or absent, and a polygon that was
   reported as painted stays painted.
6. No page is lost or used twice: each is in the tree or free, and free pages are used again.
7. A damaged page is reported, and never turned into a wrong answer.
8. A journal only counts for the file that it was written for. A damaged one never gives a wrong
   answer, and is never copied into the map, whichever of its blocks is out of date.
9. Input with a ring that isn't closed changes nothing.
10. A paint that exits with 1 or 2, and doesn't say that it may have been saved, has painted
    nothing.
11. A parcel is just the cells that painting its rings would cover, and ground outside it never
    changes an answer about it.
12. Each cell of a cover, in the parcel or else the map, is in exactly one of the patches that
    `patches` finds. So its total matches `area`, and `patch` at a listed cell gives the listed
    size.
13. A query answers from one state of the map, and prints nothing if it's refused or meets damage.
14. No query holds up a paint while it waits for its parcel or to print, or overtakes a paint that
    was already waiting when the query started.
15. The four lines that `area` prints add up exactly to its total, in cells or hectares. No figure
    in hectares is off by as much as 0.01, whatever the sizes of the map and its cells.

## Other rules
- A new map is all one cover: meadow, unless its maker chooses another.
- A map is a square whose side is a power of two. Land of another shape takes a corner of one.
- A cell whose center is exactly on an edge belongs to the polygon to the east of that edge, so two
  polygons that share an edge leave no gap and don't overlap.
- A ring may cross itself. Ground that it encloses an even number of times is outside it.
- A ring of just one corner doesn't repeat it, so it's refused as not closed.
- A blank line may have any of Unicode's white space, also around its comma. `,,` isn't blank.
- `corner N must be X,Y` counts the corners from the start of the input, through all its rings.
- A polygon, a parcel or a rectangle with a corner off the map is refused, and not clipped. The
  message names the first such corner that was given.
- A parcel is read before the map is opened, so a mistake in its file is reported first. A corner
  that's off the map is reported before a cell that's off the map or outside the parcel.
- `--at-least` takes only digits, as a corner does, but any number of them.
- `--cell-cm` may have leading zeros. A mistake in it is reported before the parcel or the map is
  read.
- A cover with less than 0.01 hectare may be `0.00 ha`, like one with no cells, or `0.01 ha`. That
  depends on the other covers, so the same ground's figure can differ by 0.01 between two reports.
- `create` never replaces a map, and refuses a folder that still has a journal.
- The file doesn't shrink. Freed pages stay in it until a later paint needs them.
- A paint needs room for a second copy of the pages that it writes, until it ends.
- If a polygon reaches the journal but the disk is too full to copy it into place, it counts as
  painted: the command warns and exits with 0, and queries see it. The next paint finishes the copy
  first, and fails if it can't.
- Any failure of the commit says that the polygon may have been saved, even if it wasn't. So does a
  journal that doesn't read back just after its commit.
- A paint that says so, or is killed, may have happened, whole. Until the next paint, a power cut
  may then undo it, whole, even if a query has seen it. Running it again is harmless.
- A paint that's refused or fails may first have finished copying an earlier paint's journal into
  place, which changes no answer.
- Beside another map's file, or an earlier or later copy of its own, a journal stops every command
  until someone removes it. A journal from the first version only knows its file by the size and the
  number of its pages, and a file whose header is damaged is taken to be the journal's own.
- A journal that's wholly replaced by an earlier one, as one of a single block can be, isn't called
  damaged. It's refused as another copy's, or if it's the last paint's, the later paint is absent.
- A journal that an earlier version left has no signature, and its checksum misses its headers. It's
  called damaged if its new header doesn't fit its pages. With an out-of-date old header, it's
  refused as another copy's, unless the map already has the new one, and then it does no harm.
- Earlier versions call this one's journals damaged, and leave them alone.
- A command keeps to the folder that it opened, even if that's moved or another takes its name. The
  folder may be reached through a link, but the files in it may not be links.
- A journal has the permissions of the map's file.
- A query may also wait for paints that started after it, and see them, but not for ever.
- A paint that's stopped as it waits, as by Ctrl-Z, holds up later queries, but not other paints.
- A command that has waited ten seconds for the map says so on standard error.
- Queries never write, even after a crash.
- A header that's intact but out of date can't be told from an older copy of the map. `area` with no
  corners reads nothing else, so it gives the older totals.
- Nothing repairs damage, since stewards keep copies. A command that needs a damaged page fails,
  even one that would paint over it. A query about a parcel needs only pages whose square has some
  of the parcel or of its rings.
