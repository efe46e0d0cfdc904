import ./cover { Cover }
import ./memory_pages { MemoryPages, paint_both }
import ./model { Spot, scattered_strokes }
import ./pages { PageChanges, Pages }

with Pages, PageChanges = MemoryPages {}

const whole = Square { x: 0, y: 0, side: model.side }

test "any rectangle has the model's areas" (seed: u16, corners: List<(Spot, Spot)>) {
  (root, expected) = paint_both(scattered_strokes(seed, 4))
  for (a, b) in corners + [(Spot { x: 0, y: 0 }, Spot { x: 128, y: 128 })] {
    rect = Rect {
      left: min(a.x, b.x),
      top: min(a.y, b.y),
      right: max(a.x, b.x),
      bottom: max(a.y, b.y),
    }

    areas = areas_in(root, whole, rect)
    for cover in Cover.all { expect areas.of(cover) == expected.count(cover, rect) }
  }
}

test "the whole map's areas need no page, and a cell's only those above it" {
  (root, _) = paint_both(scattered_strokes(3, 12))
  reads = Pages.read.calls.size
  expect areas_in(root, whole, whole.rect()).total() == 128 * 128
  expect Pages.read.calls.size == reads

  expect areas_in(root, whole, Rect { left: 70, top: 70, right: 71, bottom: 71 }).total() == 1
  expect Pages.read.calls.size - reads <= 3 and Pages.used.size > 10
}
