import ./cover { Cover }
import ./memory_pages { MemoryPages, paint_both }
import ./model { Spot, points, scattered_parcel, scattered_strokes }
import ./pages { PageChanges, Pages }

with Pages, PageChanges = MemoryPages {}

const whole = Square.whole(model.side)

test "any rectangle has the model's areas" (seed: u16, corners: List<(Spot, Spot)>) {
  (root, expected) = paint_both(scattered_strokes(seed, 4))
  for (a, b) in corners + [(Spot { x: 0, y: 0 }, Spot { x: 128, y: 128 })] {
    rect = Rect {
      left: min(a.x, b.x),
      top: min(a.y, b.y),
      right: max(a.x, b.x),
      bottom: max(a.y, b.y),
    }

    areas = areas_in(root, whole, rect)
    for cover in Cover.all { expect areas.of(cover) == expected.count(cover, rect) }
  }
}

test "the whole map's areas need no page, and a cell's only those above it" {
  (root, _) = paint_both(scattered_strokes(3, 12))
  reads = Pages.read.calls.size
  expect areas_in(root, whole, whole.rect()).total() == 128 * 128
  expect Pages.read.calls.size == reads

  expect areas_in(root, whole, Rect { left: 70, top: 70, right: 71, bottom: 71 }).total() == 1
  expect Pages.read.calls.size - reads <= 3 and Pages.used.size > 10
}

test "any parcel has the model's areas" (seed: u16) {
  (root, expected) = paint_both(scattered_strokes(seed, seed % 5))
  parcel = scattered_parcel(seed)
  areas = areas_within(root, model.side, parcel)
  for cover in Cover.all {
    expect areas.of(cover) == expected.count_within(cover, parcel)
  }
}

test "parcels that share an edge share no cell, and leave none out" (a: Spot, b: Spot) {
  (root, _) = paint_both(scattered_strokes(3, 2))
  border: List<(Int, Int)> = [(a.x, 0), (a.x, a.y), (b.x, b.y), (b.x, 128)]
  west = areas_within(root, model.side, [points(border + [(0, 128), (0, 0)])])
  east = areas_within(root, model.side, [points(border + [(128, 128), (128, 0)])])
  expect west.plus(east) == root.areas(128)
}

test "a small parcel needs only the pages above it" {
  (root, _) = paint_both(scattered_strokes(3, 12))
  reads = Pages.read.calls.size
  expect areas_within(root, model.side, [points([(68, 68), (72, 68), (72, 72)])]).total() == 10
  expect Pages.read.calls.size - reads <= 3 and Pages.used.size > 10
}
