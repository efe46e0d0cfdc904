// Sample maps, most of which are in the folder `m`, and ways to look at them.
import server/scenarios { CommandResult, read_file_bytes, run_command, write_file }
import /src/cover { Cover }
import /src/grid
import /src/model { Grid, Stroke, scattered_strokes }
import ./outputs { changed_to, output, paint_command, totals }

pub const file_names: List<Text> = ["pages", "journal", "journal.draft"]

pub fn files_in(folder: Str) -> List<List<u8>?> {
  file_names.map(name => read_file_bytes("{folder}/{name}"))
}

pub fn pages_file() -> List<u8> { read_file_bytes("m/pages") else panic("the map was made") }

pub fn journal_file() -> List<u8> { read_file_bytes("m/journal") else panic("one was left") }

// The whole map's areas, once `check` has found that every page agrees with them.
pub fn checked_areas() -> Text {
  _ = output("check m")
  output("area m")
}

pub const queries: List<Text> = [
  "area m",
  "area m 3,3 61,45",
  "area m --within field",
  "patch m 63,0",
  "patch m 60,5 --within field",
  "patches m meadow",
  "patches m woodland --within field",
  "check m",
]

// Makes a map with a few pages in its tree, and a few that are free.
pub fn make_busy_map() {
  _ = output("create m --side 64 --page-size 256")
  _ = output("paint m woodland 1,1 63,9 5,30 60,62 3,50")
  _ = output("paint m wetland 0,31 64,31 64,64 0,64")
}

// Polygons that make the file grow, rewrite one path of it, and free every page.
pub table Edit | arguments: Str {
  grow         | "paint m scrub 0,0 64,5 2,20 63,40 1,63 30,3"
  touch        | "paint m scrub 9,9 10,9 10,10 9,10"
  clear        | "paint m scrub 0,0 64,0 64,64 0,64"
}

// The busy map's areas after some of the edits.
pub const after_touch = totals(1056, 927, 2112, 1)
pub const after_grow = totals(906, 694, 1214, 1282)
pub const after_grow_and_touch = totals(906, 693, 1214, 1283)

const scrub_stands = """
  2,2 20,2 20,14 16,14 16,6 6,6 6,14 2,14 2,2

  28,10 32,10 32,14 28,14 28,10

  24,14 28,14 28,18 24,18 24,14

  10,20 10,26 4,26 10,20

  14,22 15,22 15,23 14,23 14,22

  """

// It cuts the arms off the first stand, and has a hole in the second.
pub const holed_parcel = "0,8 36,8 30,30 0,30 0,8\n\n28,10 30,10 30,12 28,12 28,10\n"

pub fn make_preserve() {
  _ = output("create big --side 1073741824")
  expect run_command("paint big scrub --from -", input: scrub_stands)
    == CommandResult { stdout: "190 cells changed to scrub\n" }
  write_file("parcel", holed_parcel)
}

pub fn paint_map_and_model(stroke: Stroke, edit expected: Grid) {
  before = copy expected.cells
  expected.paint(stroke)
  var changed = 0
  for at, cover in before { changed += Int(expected.cells[at] != cover) }
  expect output(paint_command(stroke)) == changed_to(stroke.cover, changed)
}

// Paints a new map on disk, whose pages are as small as they can be, and returns its model.
pub fn make_scattered_map(seed: Size) -> Grid {
  _ = output("create m --side {model.side} --page-size 256")
  var expected = Grid {}
  for stroke in scattered_strokes(seed, seed % 6) { paint_map_and_model(stroke, edit expected) }
  expected
}

pub fn expect_same_as(expected: Grid) {
  _ = output("check m")
  rect = grid.Rect { left: 5, top: 9, right: 99, bottom: 128 }
  counts = Cover.all.map(cover => expected.count(cover, rect))
  expect output("area m 5,9 99,128") == totals(counts[0], counts[1], counts[2], counts[3])
  expect output("patch m 60,70") == "{expected.at(60, 70).name} {expected.patch_cells(60, 70)}\n"
}
