import ./grid { max_side }
import ./memory_pages { MemoryPages }
import ./model { Grid, Stroke, points, scattered_strokes }
import ./pages { Pages }

with Pages, PageChanges = MemoryPages {}

// Compares every cell with the model, and lists the pages that the tree uses.
fn expect_same(node: Tree, square: Square, expected: Grid, edit reached: List<u32>) {
  match node {
    :leaf(cover) => for y in square.y..square.y + square.side {
      for x in square.x..square.x + square.side { expect expected.at(x, y) == cover }
    }
    :split(quad) => for at, quarter in quad.quarters {
      expect_same(quarter, square.quarter(at), expected, edit reached)
    }
    :link(link) => {
      quad = pages.load(link.value)
      expect square.side == model.side or quad.bytes >= 256 / 4
      reached.push(link.page.number)
      expect_same(:split(Box.of(quad)), square, expected, edit reached)
    }
  }
}

fn paint_beside_model(strokes: [Stroke]) -> Tree {
  var root = Tree.leaf(:meadow), expected = Grid {}
  for stroke in strokes {
    root = paint(root, model.side, stroke.polygon(), stroke.cover)
    expected.paint(stroke)

    var reached = List<u32>()
    expect_same(root, Square.whole(model.side), expected, edit reached)
    expect reached.sorted() == Pages.used.keys().sorted()
  }

  root
}

test "generated polygons paint what the model does, and lose no page" (strokes: List<Stroke>) {
  _ = paint_beside_model(strokes.first_items(4))
}

test "large polygons do too" {
  _ = paint_beside_model(scattered_strokes(each(0..8), 12))
  expect Pages.used.size > 4
}

test "painting everything merges the map, and frees every page" {
  var root = paint_beside_model(scattered_strokes(1, 6))
  root = paint(root, 128, [points([(0, 0), (128, 0), (100, 128), (0, 128)])], :wetland)
  root = paint(root, 128, [points([(128, 0), (128, 128), (100, 128)])], :wetland)
  expect root == :leaf(:wetland)
  expect Pages.used.is_empty()
}

test "one cell of the largest map is split off, and merged back" {
  (low, high) = (max_side - 1, max_side)
  cell = [points([(low, low), (high, low), (high, high), (low, high)])]
  root = paint(:leaf(:meadow), max_side, cell, :scrub)
  expect root.areas(max_side).scrub == 1 and Pages.used.size == 1
  expect paint(root, max_side, cell, :meadow) == :leaf(:meadow)
  expect Pages.used.is_empty()
}
