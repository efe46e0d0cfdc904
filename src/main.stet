// The landcover command. It exits with 2 for a mistake in what it was asked, and with 1 if the map
// couldn't be read or written.
import cli
import io
import system
import ./census
import ./cover { Areas, Cover }
import ./grid { Point, Side }
import ./header { NotAMap }
import ./hectares { CellSize }
import ./journal { DamagedJournal, ForeignJournal, MaybeSaved }
import ./labels { Extent }
import ./pages { Damaged, MapFull, PageSize, Pages }
import ./polygon { Polygon, Ring }
import ./ring_file { BadPolygon }
import ./store { NoMap, OffTheMap, OutsideParcel, Store }
import ./turns

// Keeps a map of land cover in a folder. A point is X,Y, counted in cells from the northwest.
type Command =
  | create(map: cli.File, NewMap)                    // make a map that's all one cover
  | paint(map: cli.File, cover: Cover, Boundary)     // give a polygon this cover
  | area(map: cli.File, Region)                      // total each cover, in a region or in all
  | patch(map: cli.File, cell: Point, ParcelOption)  // measure the connected patch around a cell
  | patches(map: cli.File, cover: Cover, Listing)    // list a cover's patches, largest first
  | check(map: cli.File)                             // look for damage, and print the map's size

data NewMap {
  side: Side,                  // cells along each edge, a power of two
  cover: Cover = :meadow,      // what the ground starts as
  page_size: PageSize = 4096,  // bytes in a page
}

data Boundary {
  corners: List<Point>,   // the polygon's corners, in order
  file: cli.FileOrDash?,  // read closed rings, with blank lines between, from this file
} where corners.is_empty() or file is none, "give the corners or --from, and not both"

data Region {
  corners: Corners,         // a rectangle's opposite corners
  within: cli.FileOrDash?,  // keep to the parcel whose rings are in this file
  cell_size: CellSize?,     // give hectares, for cells that are N centimeters on a side
} where corners.is_empty() or within is none, "give the corners or --within, and not both"

data ParcelOption {
  within: cli.FileOrDash?,  // keep to the parcel whose rings are in this file
}

data Listing {
  within: cli.FileOrDash?,  // keep to the parcel whose rings are in this file
  at_least: Threshold?,     // list only the patches of N cells or more, and sum the rest
}

data Threshold { cells: Int }

Threshold is Shown {
  fn text(self) -> Text { "{@cells}" }
}

Threshold is FromText {
  misfit = "must be a whole number, 1 or more"

  fn read(text: Str) -> Threshold? {
    if not text.bytes.all(byte => byte.is_digit()) or text.bytes.all(byte => byte == '0') {
      return none
    }

    // No patch reaches the largest Int, so that gives the same list as any number above it.
    Threshold { cells: text.to_int() else Int.max_value() }
  }
}

type Corners = List<Point> where it.size == 0 or it.size == 2, "must be two corners, or none"

Command is cli.Cli
NewMap is cli.Cli { cover as "--cover" }
Boundary is cli.Cli { corners as "CORNER", file as "--from FILE" }

Region is cli.Cli {
  corners as "CORNERS", within as "--within FILE", cell_size as "--cell-cm N"
}

ParcelOption is cli.Cli { within as "--within FILE" }
Listing is cli.Cli { within as "--within FILE", at_least as "--at-least N" }

// Queries never write. The commands create and paint are the only ways to change a file.
claim never uses files except [files.read, turns.lock_to_query, store.create, store.paint]

// No page of the tree or the free list is read without being compared with a checksum.
claim never uses Pages except [pages.read_checked]

// Renaming the journal is the commit. Once that has been tried, any failure has to say so.
claim before report(exit_code, message) {
  if io.Folder.rename called {
    exit_code == 1
      and message.ends_with("the polygon may have been saved, so run the same paint again")
  }
}

// There's a parcel just when one was asked for, and each of its rings ends where it began.
spec fn is_parcel_for(parcel: Polygon?, within: cli.FileOrDash?) -> Bool {
  rings = parcel else return within is none
  within is not none and every ring in rings { ring.last() == ring.first() }
}

fn run(command: Command) {
  claim before store.create(_, _, _, _) { command is :create(_, _) }
  claim before store.paint(_, _, _) { command is :paint(_, _, _) }

  // Each command is handed just what was on the command line.
  claim before print_areas(_, given, parcel, cell_size) {
    command is :area(_, region)
      and given == region.corners
      and cell_size == region.cell_size
      and is_parcel_for(parcel, region.within)
  }

  claim before print_patch(_, given, parcel) {
    command is :patch(_, cell, option) and given == cell and is_parcel_for(parcel, option.within)
  }

  claim before print_patches(_, given, parcel, at_least) {
    command is :patches(_, cover, listing)
      and given == cover
      and at_least == listing.at_least
      and is_parcel_for(parcel, listing.within)
  }

  claim before paint(_, drawn, given) {
    command is :paint(_, cover, boundary)
      and given == cover
      and (boundary.file is not none or (drawn is [ring] and ring == boundary.corners))
  }

  // No ring from a file is painted unless it ends where it began.
  claim before paint(_, drawn, _) {
    if command is :paint(_, _, boundary) and boundary.file is not none {
      every ring in drawn { ring.last() == ring.first() }
    }
  }

  match command {
    :create(map, new) => store.create(map.path(), new.side, new.cover, new.page_size)
    :paint(map, cover, boundary) => paint(map.path(), read_polygon(boundary), cover)
    :area(map, region) =>
      print_areas(map.path(), region.corners, read_parcel(region.within), region.cell_size)
    :patch(map, cell, option) => print_patch(map.path(), cell, read_parcel(option.within))
    :patches(map, cover, listing) =>
      print_patches(map.path(), cover, read_parcel(listing.within), listing.at_least)
    :check(map) => print_summary(map.path())
  }
}

fn read_polygon(boundary: Boundary) -> Polygon {
  claim if succeeds and boundary.file is none { result is [ring] and ring == boundary.corners }

  file = boundary.file else return [Ring.of(boundary.corners) else fail BadPolygon.too_few_corners]
  ring_file.read(io.reader_or_stdin(file.path()))
}

// This may wait for its input, so it comes before the map is opened.
fn read_parcel(within: cli.FileOrDash?) -> Polygon? {
  ring_file.read(io.reader_or_stdin((try within).path()))
}

fn paint(folder: Path, polygon: Polygon, cover: Cover) {
  // It only reports a polygon that has been committed, and prints that paint's own count.
  claim before Console.print(line) {
    any store.paint(place, drawn, given) returned painted {
      place == folder
        and drawn == polygon
        and given == cover
        and line.starts_with("{painted.changed_cells} cell")
    }
  }

  painted = store.paint(folder, polygon, cover)
  cells = painted.changed_cells
  Console.print("{cells} {if cells == 1 { "cell" } else { "cells" }} changed to {cover.name}")
  if painted.delay is some(e) {
    io.print_error("landcover: the polygon is saved, but it's still in the journal: {e}")
  }
}

spec fn is_asked_for(a: Point, b: Point, corners: [Point], side: Int) -> Bool {
  if corners is [first, second] {
    a == first and b == second
  } else {
    a.x == 0 and a.y == 0 and b.x == side and b.y == side
  }
}

fn print_areas(folder: Path, corners: Corners, parcel: Polygon?, cell_size: CellSize?) {
  // It prints the areas of the rectangle that was asked for, or else the whole map's.
  claim before Store.areas(map, a, b) { is_asked_for(a, b, corners, map.header.side) }
  claim if succeeds and parcel is none {
    last Store.areas returned areas and print_totals(areas, cell_size) called
  }

  // Given a parcel, it prints that one's areas.
  claim if succeeds and parcel is some(rings) {
    last Store.parcel_areas(_, rings) returned areas and print_totals(areas, cell_size) called
  }

  // The map is closed again before anything is printed, so a slow reader can't hold up a paint.
  areas = measure_areas(store.open(folder), corners, parcel)
  print_totals(areas, cell_size)
}

fn measure_areas(take map: Store, corners: Corners, parcel: Polygon?) -> Areas {
  if parcel is some(rings) { return map.parcel_areas(rings) }
  if corners is [a, b] { return map.areas(a, b) }
  side = map.header.side
  map.areas(Point { x: 0, y: 0 }, Point { x: side, y: side })
}

fn print_totals(areas: Areas, cell_size: CellSize?) {
  claim Console.print.calls.size == 5
  claim before Console.print(line) {
    match Console.print.calls.size {
      0 => line == "meadow {cover_amount(areas, :meadow, cell_size)}"
      1 => line == "woodland {cover_amount(areas, :woodland, cell_size)}"
      2 => line == "wetland {cover_amount(areas, :wetland, cell_size)}"
      3 => line == "scrub {cover_amount(areas, :scrub, cell_size)}"
      else => line == "total {total_amount(areas, cell_size)}"
    }
  }

  for cover in Cover.all {
    Console.print("{cover.name} {cover_amount(areas, cover, cell_size)}")
  }

  Console.print("total {total_amount(areas, cell_size)}")
}

fn cover_amount(areas: Areas, cover: Cover, cell_size: CellSize?) -> Text {
  spec cells = match cover {
    :meadow => areas.meadow
    :woodland => areas.woodland
    :wetland => areas.wetland
    :scrub => areas.scrub
  }

  claim if cell_size is none { result == "{cells}" }
  claim if cell_size is some(size) { result == "{hectares.shared_figure(areas, cover, size)} ha" }

  size = cell_size else return "{areas.of(cover)}"
  "{hectares.shared_figure(areas, cover, size)} ha"
}

fn total_amount(areas: Areas, cell_size: CellSize?) -> Text {
  spec sum = areas.meadow + areas.woodland + areas.wetland + areas.scrub
  claim if cell_size is none { result == "{sum}" }
  claim if cell_size is some(size) { result == "{hectares.figure(sum, size)} ha" }

  size = cell_size else return "{areas.total()}"
  "{hectares.figure(areas.total(), size)} ha"
}

fn print_patch(folder: Path, cell: Point, parcel: Polygon?) {
  // It prints the patch around the cell that was asked for.
  claim before Console.print(line) {
    last Store.patch(_, cell, parcel) returned found and line == "{found.cover.name} {found.cells}"
  }

  patch = store.open(folder).patch(cell, parcel)
  Console.print("{patch.cover.name} {patch.cells}")
}

fn print_patches(folder: Path, cover: Cover, parcel: Polygon?, at_least: Threshold?) {
  // It prints the list that was asked for, and nothing before it has all of that.
  claim before Console.print(_) { Store.patches returned _ }
  claim if succeeds {
    last Store.patches(_, cover, parcel) returned found and print_list(found, at_least) called
  }

  // The map is closed again before anything is printed, so a slow reader can't hold up a paint.
  patches = store.open(folder).patches(cover, parcel)
  print_list(patches, at_least)
}

fn print_list(patches: [Extent], at_least: Threshold?) {
  (listed, smaller) = split_at_size(patches, at_least?.cells else 1)
  for Extent { cells, first, box } in listed {
    Console.print("{cells} at {first} box {box.left},{box.top} {box.right},{box.bottom}")
  }

  if at_least is not none { Console.print("smaller {tally(smaller)}") }
  Console.print("total {tally(patches)}")
}

fn split_at_size(patches: [Extent], least: Int) -> ([Extent], [Extent]) {
  claim result.0 + result.1 == patches
  claim every patch in result.0 { patch.cells >= least }
  claim if census.are_in_order(patches) {
    every patch in result.1 { patch.cells < least }
  }

  at = patches.find_where(patch => patch.cells < least) else patches.size
  (patches[..at], patches[at..])
}

fn tally(patches: [Extent]) -> Text {
  noun = if patches.size == 1 { "patch" } else { "patches" }
  "{patches.sum(patch => patch.cells)} in {patches.size} {noun}"
}

fn print_summary(folder: Path) {
  // The map is closed again before anything is printed, so a slow reader can't hold up a paint.
  summary = store.open(folder).audit()
  Console.print("side {summary.side}")
  Console.print("squares {summary.squares}")
  Console.print("tree-pages {summary.tree_pages}")
  Console.print("free-pages {summary.free_pages}")
}

fn report(exit_code: u8, message: Str) -> u8 {
  io.report(exit_code, "landcover: {system.unquoted_line(message)}")
}

fn main() -> u8 {
  command = cli.read<Command>("landcover", reject_repeats: true) catch e { return cli.report(e) }
  run(command) catch failure {
    return match failure {
      OffTheMap(e) => report(2, "{e.point} is off the map, which is {e.side} cells on a side")
      OutsideParcel(e) => report(2, "{e.cell} is outside the parcel")
      BadPolygon(:not_a_point(position)) => report(2, "corner {position} must be X,Y, on the map")
      BadPolygon(:not_closed(ring)) =>
        report(2, "ring {ring} isn't closed: it must end with its first corner")
      BadPolygon(:too_few_corners) => report(2, "a polygon needs at least three corners")
      io.Error(e) => report(1, "{e}")
      NoMap(e) => report(1, "there's no map in {e.folder}")
      NotAMap(_) => report(1, "that isn't a map in a format that this version reads")
      Damaged(e) => report(1, "{e}")
      DamagedJournal(e) => report(1, "{e}")
      ForeignJournal(e) => report(1, "{e}")
      MaybeSaved(e) =>
        report(1, "{e.cause}; the polygon may have been saved, so run the same paint again")
      MapFull(_) => report(1, "the map has run out of page numbers")
    }
  }

  0
}
