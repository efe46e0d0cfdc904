// Lays out and prints each command's answer.
import io
import ./audit { Summary }
import ./census
import ./cover { Areas, Cover }
import ./hectares { CellSize }
import ./labels { Extent }
import ./patch { Patch }
import ./store { Painted }

pub fn print_painted(painted: Painted, cover: Cover) {
  cells = painted.changed_cells
  Console.print("{cells} {if cells == 1 { "cell" } else { "cells" }} changed to {cover.name}")
  if painted.delay is some(e) {
    io.print_error("landcover: the polygon is saved, but it's still in the journal: {e}")
  }
}

pub fn print_totals(areas: Areas, cell_size: CellSize?) {
  claim Console.print.calls.size == 5
  claim before Console.print(line) {
    match Console.print.calls.size {
      0 => line == "meadow {cover_amount(areas, :meadow, cell_size)}"
      1 => line == "woodland {cover_amount(areas, :woodland, cell_size)}"
      2 => line == "wetland {cover_amount(areas, :wetland, cell_size)}"
      3 => line == "scrub {cover_amount(areas, :scrub, cell_size)}"
      else => line == "total {total_amount(areas, cell_size)}"
    }
  }

  for cover in Cover.all {
    Console.print("{cover.name} {cover_amount(areas, cover, cell_size)}")
  }

  Console.print("total {total_amount(areas, cell_size)}")
}

fn cover_amount(areas: Areas, cover: Cover, cell_size: CellSize?) -> Text {
  spec cells = match cover {
    :meadow => areas.meadow
    :woodland => areas.woodland
    :wetland => areas.wetland
    :scrub => areas.scrub
  }

  claim if cell_size is none { result == "{cells}" }
  claim if cell_size is some(size) { result == "{hectares.shared_figure(areas, cover, size)} ha" }

  size = cell_size else return "{areas.of(cover)}"
  "{hectares.shared_figure(areas, cover, size)} ha"
}

fn total_amount(areas: Areas, cell_size: CellSize?) -> Text {
  spec sum = areas.meadow + areas.woodland + areas.wetland + areas.scrub
  claim if cell_size is none { result == "{sum}" }
  claim if cell_size is some(size) { result == "{hectares.figure(sum, size)} ha" }

  size = cell_size else return "{areas.total()}"
  "{hectares.figure(areas.total(), size)} ha"
}

pub fn print_patch(patch: Patch) { Console.print("{patch.cover.name} {patch.cells}") }

// The size of the smallest patch that gets a line of its own.
pub data Threshold { cells: Int }

pub Threshold is Shown {
  fn text(self) -> Text { "{@cells}" }
}

pub Threshold is FromText {
  misfit = "must be a whole number, 1 or more"

  fn read(text: Str) -> Threshold? {
    if not text.bytes.all(byte => byte.is_digit()) or text.bytes.all(byte => byte == '0') {
      return none
    }

    // No patch reaches the largest Int, so that gives the same list as any number above it.
    Threshold { cells: text.to_int() else Int.max_value() }
  }
}

pub fn print_list(patches: [Extent], at_least: Threshold?) {
  (listed, smaller) = split_at_size(patches, at_least?.cells else 1)
  for Extent { cells, first, box } in listed {
    Console.print("{cells} at {first} box {box.left},{box.top} {box.right},{box.bottom}")
  }

  if at_least is not none { Console.print("smaller {tally(smaller)}") }
  Console.print("total {tally(patches)}")
}

fn split_at_size(patches: [Extent], least: Int) -> ([Extent], [Extent]) {
  claim result.0 + result.1 == patches
  claim every patch in result.0 { patch.cells >= least }
  claim if census.are_in_order(patches) {
    every patch in result.1 { patch.cells < least }
  }

  at = patches.find_where(patch => patch.cells < least) else patches.size
  (patches[..at], patches[at..])
}

fn tally(patches: [Extent]) -> Text {
  noun = if patches.size == 1 { "patch" } else { "patches" }
  "{patches.sum(patch => patch.cells)} in {patches.size} {noun}"
}

pub fn print_summary(summary: Summary) {
  Console.print("side {summary.side}")
  Console.print("squares {summary.squares}")
  Console.print("tree-pages {summary.tree_pages}")
  Console.print("free-pages {summary.free_pages}")
}
