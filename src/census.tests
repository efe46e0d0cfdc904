import random
import ./grid { Point, Rect, max_side }
import ./memory_pages { MemoryPages, paint_both, speckled_map }
import ./model { Grid, scattered_strokes }
import ./pages { PageChanges, Pages }
import ./patch

with Pages, PageChanges = MemoryPages {}

fn expect_same_patches(root: Tree, ground: Grid) {
  for cover in Cover.all {
    found = patches(root, ground.width, cover)
    expect found == ground.patches(cover)
    expect found.sum(one => one.cells) == root.areas(ground.width).of(cover)
    for one in found {
      expect patch.cells_around(root, ground.width, one.first, cover) == one.cells
    }
  }
}

test "the list is the model's, and agrees with the areas and with each flood" (seed: u16) {
  (root, expected) = paint_both(scattered_strokes(seed, seed % 8))
  expect_same_patches(root, expected)
}

// Near six in ten, patches branch and wind the most, so many labels have to be merged.
test "so is that of a speckled map" (seed: u16) {
  var rng = random.new(seed)
  side = 1 << rng.below(6)
  (root, expected) = speckled_map(side, 1 + rng.below(9), edit rng)
  expect_same_patches(root, expected)
}

test "a list reads no page twice, and none that lacks its cover" {
  (root, expected) = paint_both(scattered_strokes(3, 12).filter(stroke => stroke.cover != :wetland))
  reads = Pages.read.calls.size
  expect patches(root, model.side, :wetland).is_empty() and Pages.read.calls.size == reads

  expect patches(root, model.side, :meadow) == expected.patches(:meadow)
  numbers = Pages.read.calls[reads..].map(call => call.args.number)
  expect Set.of(numbers).size == numbers.size and numbers.size > 5
}

test "the largest map is one patch" {
  box = Rect { left: 0, top: 0, right: max_side, bottom: max_side }
  expect patches(:leaf(:wetland), max_side, :wetland)
    == [Extent { cells: 1 << 60, first: Point { x: 0, y: 0 }, box }]
}
