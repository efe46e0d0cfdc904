import random
import ./grid { max_side }
import ./memory_pages { MemoryPages, paint_both, speckled_map }
import ./model { points, scattered_strokes }
import ./pages { PageChanges, Pages }
import ./painting

with Pages, PageChanges = MemoryPages {}

fn around(root: Tree, side: Side, spot: Point, cache_bytes: Size = usual_cache_bytes) -> Patch {
  cover = cover_of(root, Square.whole(side), Rect.of_cell(spot))
  Patch { cover, cells: cells_around(root, side, spot, cover, cache_bytes) }
}

fn with_box(take root: Tree, side: Side, cover: Cover, rect: Rect) -> Tree {
  Rect { left, top, right, bottom } = rect
  corners = points([(left, top), (right, top), (right, bottom), (left, bottom)])
  painting.paint(root, side, [corners], cover)
}

test "a patch has the cells that a walk from cell to cell finds" (seed: u16, strokes: u8) {
  (root, expected) = paint_both(scattered_strokes(seed, strokes % 8))
  var rng = random.new(seed)
  for _ in 0..6 {
    (x, y) = (rng.below(model.side), rng.below(model.side))
    expect around(root, model.side, Point { x, y })
      == Patch { cover: expected.at(x, y), cells: expected.patch_cells(x, y) }
  }
}

// Polygons seldom leave single cells along the map's edges, and speckles nearly always do.
test "so does the patch around every cell of a small, speckled map" (seed: u16) {
  var rng = random.new(seed)
  side = 2 << rng.below(3)
  (root, ground) = speckled_map(side, 1 + rng.below(5), edit rng)
  cache_bytes = [0, 50, usual_cache_bytes][rng.below(3)]
  for y in 0..side {
    for x in 0..side {
      expect around(root, side, Point { x, y }, cache_bytes)
        == Patch { cover: ground.at(x, y), cells: ground.patch_cells(x, y) }
    }
  }
}

test "a patch spreads to each edge of the map, and back from it" {
  var root = with_box(:leaf(:meadow), 8, :scrub, Rect { left: 3, top: 0, right: 4, bottom: 8 })
  root = with_box(root, 8, :scrub, Rect { left: 0, top: 3, right: 8, bottom: 4 })
  (x, y) = each((3, 3), (3, 0), (0, 3), (7, 3), (3, 7))
  expect around(root, 8, Point { x, y }) == Patch { cover: :scrub, cells: 15 }
}

test "ground that only touches at a corner is another patch" {
  var root = with_box(:leaf(:meadow), 8, :scrub, Rect { left: 0, top: 0, right: 4, bottom: 4 })
  root = with_box(root, 8, :scrub, Rect { left: 4, top: 4, right: 8, bottom: 8 })
  expect around(root, 8, Point { x: each(3, 4), y: each(3, 4) }).cells == 16
}

test "a corridor that keeps crossing between pages is followed to its end" {
  var root = Tree.leaf(:meadow)
  for wall in 0..63 {
    (left, top) = (wall % 2, 2 * wall + 1)
    root = with_box(root, 128, :scrub, Rect { left, top, right: left + 127, bottom: top + 1 })
  }

  expect Pages.used.size > 10
  expect around(root, 128, Point { x: 0, y: 0 }).cells == 128 * 128 - 63 * 127
}

test "the largest map is one patch, or one around an island" {
  last = Point { x: max_side - 1, y: max_side - 1 }
  expect around(:leaf(:wetland), max_side, last) == Patch { cover: :wetland, cells: 1 << 60 }

  island = Rect { left: 1001, top: 77, right: 1004, bottom: 82 }
  root = with_box(:leaf(:wetland), max_side, :woodland, island)
  expect around(root, max_side, last).cells == (1 << 60) - 15
  expect around(root, max_side, Point { x: 1003, y: 81 }) == Patch { cover: :woodland, cells: 15 }
}
