import ./grid { max_side }
import ./model { Corners, points, small_side }

// Narrows the outline toward the cell until it has an answer.
fn covers(polygon: Polygon, side: Int, x: Int, y: Int) -> Bool {
  var outline = Outline.of(polygon, Square.whole(side))
  while outline.coverage() is :partly {
    square = outline.square
    half = square.side / 2
    quarter = Int(x >= square.x + half) + 2 * Int(y >= square.y + half)
    outline = outline.within(square.quarter(quarter))
  }

  outline.coverage() is :inside
}

fn picture(corners: [(Int, Int)]) -> Text { picture_of([points(corners)]) }

fn picture_of(polygon: Polygon) -> Text {
  List
    .filled_by(
      4,
      y => List.filled_by(4, x => if covers(polygon, 4, x, y) { "#" } else { "." }).join(""),
    )
    .join(" ")
}

test "a center on an edge goes to the polygon to its east" {
  expect picture([(0, 0), (4, 0), (4, 4)]) == "#### .### ..## ...#"
  expect picture([(0, 0), (4, 4), (0, 4)]) == ".... #... ##.. ###."
}

test "rectangles, crossings, holes and polygons with no area" {
  expect picture([(1, 1), (3, 1), (3, 4), (1, 4)]) == ".... .##. .##. .##."
  expect picture([(0, 0), (4, 0), (0, 4), (4, 4)]) == "###. .#.. .#.. ###."
  expect picture([(0, 0), (4, 0), (4, 4), (0, 4), (0, 0), (1, 1), (1, 3), (3, 3), (3, 1), (1, 1)])
    == "#### #..# #..# ####"
  expect picture([(0, 0), (2, 2), (4, 4)]) == ".... .... .... ...."
  expect picture([(1, 1), (1, 1), (1, 1)]) == ".... .... .... ...."
}

fn box(low: Int, high: Int) -> Ring { points([(low, low), (high, low), (high, high), (low, high)]) }

test "rings that are nested, apart, overlapping or the same" {
  expect picture_of([box(0, 4), box(1, 3)]) == "#### #..# #..# ####"
  expect picture_of([box(1, 3).reversed(), box(0, 4)]) == "#### #..# #..# ####"
  expect picture_of([box(0, 4), box(1, 4), box(2, 3)]) == "#### #... #.#. #..."
  expect picture_of([box(0, 1), box(2, 4)]) == "#... .... ..## ..##"
  expect picture_of([box(0, 3), box(2, 4)]) == "###. ###. ##.# ..##"
  expect picture_of([box(0, 3), box(0, 3)]) == ".... .... .... ...."
}

test "every cell agrees with the model" (first: Corners, others: List<Corners>) {
  polygon: Polygon = ([first] + others).map(corners => model.ring_of(corners))
  for y in 0..small_side {
    for x in 0..small_side {
      expect covers(polygon, small_side, x, y) == model.is_painted(polygon, x, y)
      expect has_cell(polygon, Point { x, y }) == model.is_painted(polygon, x, y)
    }
  }
}

test "cells on the largest map agree with the model" (polygon: Polygon, spot: Point) {
  for near in polygon.flatten() + [spot] {
    (x, y) = (min(near.x, max_side - 1), min(near.y, max_side - 1))
    expect covers(polygon, max_side, x, y) == model.is_painted(polygon, x, y)
  }
}

test "a square that no edge passes through is settled at once" {
  zigzag = points([(0, 0), (16, 0), (16, 16), (0, 16), (3, 7), (1, 6), (2, 5)])
  expect Outline.of([zigzag], Square { x: 8, y: 0, side: 8 }).coverage() == :inside
}
