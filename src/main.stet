// The landcover command. It exits with 2 for a mistake in what it was asked, and with 1 if the map
// couldn't be read or written.
import cli
import io
import system
import ./commands { Corners }
import ./cover { Cover }
import ./grid { Point, Side }
import ./header { NotAMap }
import ./hectares { CellSize }
import ./journal { DamagedJournal, ForeignJournal, MaybeSaved }
import ./pages { Damaged, MapFull, PageSize, Pages }
import ./polygon { Polygon, Ring }
import ./reports { Threshold }
import ./ring_file { BadPolygon }
import ./store { NoMap, OffTheMap, OutsideParcel, Store }
import ./turns

// Keeps a map of land cover in a folder. A point is X,Y, counted in cells from the northwest.
type Command =
  | create(map: cli.File, NewMap)                    // make a map that's all one cover
  | paint(map: cli.File, cover: Cover, Boundary)     // give a polygon this cover
  | area(map: cli.File, Region)                      // total each cover, in a region or in all
  | patch(map: cli.File, cell: Point, ParcelOption)  // measure the connected patch around a cell
  | patches(map: cli.File, cover: Cover, Listing)    // list a cover's patches, largest first
  | check(map: cli.File)                             // look for damage, and print the map's size

data NewMap {
  side: Side,                  // cells along each edge, a power of two
  cover: Cover = :meadow,      // what the ground starts as
  page_size: PageSize = 4096,  // bytes in a page
}

data Boundary {
  corners: List<Point>,   // the polygon's corners, in order
  file: cli.FileOrDash?,  // read closed rings, with blank lines between, from this file
} where corners.is_empty() or file is none, "give the corners or --from, and not both"

data Region {
  corners: Corners,         // a rectangle's opposite corners
  within: cli.FileOrDash?,  // keep to the parcel whose rings are in this file
  cell_size: CellSize?,     // give hectares, for cells that are N centimeters on a side
} where corners.is_empty() or within is none, "give the corners or --within, and not both"

data ParcelOption {
  within: cli.FileOrDash?,  // keep to the parcel whose rings are in this file
}

data Listing {
  within: cli.FileOrDash?,  // keep to the parcel whose rings are in this file
  at_least: Threshold?,     // list only the patches of N cells or more, and sum the rest
}

Command is cli.Cli
NewMap is cli.Cli { cover as "--cover" }
Boundary is cli.Cli { corners as "CORNER", file as "--from FILE" }

Region is cli.Cli {
  corners as "CORNERS", within as "--within FILE", cell_size as "--cell-cm N"
}

ParcelOption is cli.Cli { within as "--within FILE" }
Listing is cli.Cli { within as "--within FILE", at_least as "--at-least N" }

// Queries never write. The commands create and paint are the only ways to change a file.
claim never uses files except [files.read, turns.lock_to_query, store.create, store.paint]

// No page of the tree or the free list is read without being compared with a checksum.
claim never uses Pages except [pages.read_checked]

// A query closes the map before it prints its answer, so that a slow reader can't hold up a paint.
claim before Console.print(_) {
  if store.open called { Store.close returned _ }
}

// Renaming the journal is the commit. Once that has been tried, any failure has to say so.
claim before report(exit_code, message) {
  if io.Folder.rename called {
    exit_code == 1
      and message.ends_with("the polygon may have been saved, so run the same paint again")
  }
}

// There's a parcel just when one was asked for, and each of its rings ends where it began.
spec fn is_parcel_for(parcel: Polygon?, within: cli.FileOrDash?) -> Bool {
  rings = parcel else return within is none
  within is not none and every ring in rings { ring.last() == ring.first() }
}

fn run(command: Command) {
  claim before store.create(_, _, _, _) { command is :create(_, _) }
  claim before store.paint(_, _, _) { command is :paint(_, _, _) }

  // Each command is handed just what was on the command line.
  claim before commands.area(_, given, parcel, cell_size) {
    command is :area(_, region)
      and given == region.corners
      and cell_size == region.cell_size
      and is_parcel_for(parcel, region.within)
  }

  claim before commands.patch(_, given, parcel) {
    command is :patch(_, cell, option) and given == cell and is_parcel_for(parcel, option.within)
  }

  claim before commands.patches(_, given, parcel, at_least) {
    command is :patches(_, cover, listing)
      and given == cover
      and at_least == listing.at_least
      and is_parcel_for(parcel, listing.within)
  }

  claim before commands.paint(_, drawn, given) {
    command is :paint(_, cover, boundary)
      and given == cover
      and (boundary.file is not none or (drawn is [ring] and ring == boundary.corners))
  }

  // No ring from a file is painted unless it ends where it began.
  claim before commands.paint(_, drawn, _) {
    if command is :paint(_, _, boundary) and boundary.file is not none {
      every ring in drawn { ring.last() == ring.first() }
    }
  }

  match command {
    :create(map, new) => store.create(map.path(), new.side, new.cover, new.page_size)
    :paint(map, cover, boundary) => commands.paint(map.path(), read_polygon(boundary), cover)
    :area(map, region) =>
      commands.area(map.path(), region.corners, read_parcel(region.within), region.cell_size)
    :patch(map, cell, option) => commands.patch(map.path(), cell, read_parcel(option.within))
    :patches(map, cover, listing) =>
      commands.patches(map.path(), cover, read_parcel(listing.within), listing.at_least)
    :check(map) => commands.check(map.path())
  }
}

fn read_polygon(boundary: Boundary) -> Polygon {
  claim if succeeds and boundary.file is none { result is [ring] and ring == boundary.corners }

  file = boundary.file else return [Ring.of(boundary.corners) else fail BadPolygon.too_few_corners]
  ring_file.read(io.reader_or_stdin(file.path()))
}

// This may wait for its input, so it comes before the map is opened.
fn read_parcel(within: cli.FileOrDash?) -> Polygon? {
  ring_file.read(io.reader_or_stdin((try within).path()))
}

fn report(exit_code: u8, message: Str) -> u8 {
  io.report(exit_code, "landcover: {system.unquoted_line(message)}")
}

fn main() -> u8 {
  command = cli.read<Command>("landcover", reject_repeats: true) catch e { return cli.report(e) }
  run(command) catch failure {
    return match failure {
      OffTheMap(e) => report(2, "{e.point} is off the map, which is {e.side} cells on a side")
      OutsideParcel(e) => report(2, "{e.cell} is outside the parcel")
      BadPolygon(:not_a_point(position)) => report(2, "corner {position} must be X,Y, on the map")
      BadPolygon(:not_closed(ring)) =>
        report(2, "ring {ring} isn't closed: it must end with its first corner")
      BadPolygon(:too_few_corners) => report(2, "a polygon needs at least three corners")
      io.Error(e) => report(1, "{e}")
      NoMap(e) => report(1, "there's no map in {e.folder}")
      NotAMap(_) => report(1, "that isn't a map in a format that this version reads")
      Damaged(e) => report(1, "{e}")
      DamagedJournal(e) => report(1, "{e}")
      ForeignJournal(e) => report(1, "{e}")
      MaybeSaved(e) =>
        report(1, "{e.cause}; the polygon may have been saved, so run the same paint again")
      MapFull(_) => report(1, "the map has run out of page numbers")
    }
  }

  0
}
