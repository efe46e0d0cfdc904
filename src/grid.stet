// Cells, rectangles and squares. x grows to the east and y to the south, both from 0.

// The largest side for which every area, and every product in the polygon test, fits in an Int.
pub const max_side = 1 << 30

// A line between cells. The cell (x, y) lies between the lines x and x + 1, and y and y + 1.
pub type Line = Int where 0 <= it <= max_side

pub type Side = Int
  where 1 <= it <= max_side and it.is_power_of_two(), "must be a power of two, up to 1073741824"

// Where two lines cross. It also names the cell to its southeast.
pub data Point { x: Line, y: Line }

pub Point is Shown {
  fn text(self) -> Text { "{@x},{@y}" }
}

pub Point is FromText {
  misfit = "must be X,Y, with whole numbers from 0 to the map's side"

  fn read(text: Str) -> Point? {
    (x, y) = text.cut(',')
    Point { x: try parse_line(x), y: try parse_line(try y) }
  }
}

fn parse_line(digits: Str) -> Line? { Line.of(try digits.parse_digits(10)) }

// The cells from `left` and `top` up to, but not including, `right` and `bottom`.
pub data Rect { left: Line, top: Line, right: Line, bottom: Line }
  where left <= right and top <= bottom

// The rectangle that has these opposite corners.
pub fn Rect.between(a: Point, b: Point) -> Rect {
  Rect { left: min(a.x, b.x), top: min(a.y, b.y), right: max(a.x, b.x), bottom: max(a.y, b.y) }
}

pub fn Rect.of_cell(cell: Point) -> Rect {
  require cell.x < max_side and cell.y < max_side

  Rect { left: cell.x, top: cell.y, right: cell.x + 1, bottom: cell.y + 1 }
}

pub fn Rect.cells(self) -> Int { (@right - @left) * (@bottom - @top) }

pub fn Rect.has(self, x: Int, y: Int) -> Bool { @left <= x < @right and @top <= y < @bottom }

// The same, for a proof's numbers, which have no limit.
pub spec fn Rect.holds(self, x: Int, y: Int) -> Bool { @left <= x < @right and @top <= y < @bottom }

pub fn Rect.encloses(self, other: Rect) -> Bool {
  @left <= other.left and other.right <= @right and @top <= other.top and other.bottom <= @bottom
}

// Returns the cells that both rectangles have, or none if there aren't any.
pub fn Rect.overlap(self, other: Rect) -> Rect? {
  claim every x: Line, y: Line {
    (result is some(both) and both.has(x, y)) == (@has(x, y) and other.has(x, y))
  }

  (left, right) = (max(@left, other.left), min(@right, other.right))
  (top, bottom) = (max(@top, other.top), min(@bottom, other.bottom))
  if left < right and top < bottom { Rect { left, top, right, bottom } } else { none }
}

// The ground that one node of the tree stands for.
pub data Square { x: Line, y: Line, side: Side } where x + side <= max_side and y + side <= max_side

// Northwest, northeast, southwest or southeast, in that order.
pub type Quarter = Int where 0 <= it < 4

// All of a map that has this side.
pub fn Square.whole(side: Side) -> Square {
  claim every x: Int, y: Int {
    result.rect().holds(x, y) == (0 <= x < side and 0 <= y < side)
  }

  Square { x: 0, y: 0, side }
}

pub fn Square.rect(self) -> Rect {
  Rect { left: @x, top: @y, right: @x + @side, bottom: @y + @side }
}

pub fn Square.quarter(self, quarter: Quarter) -> Square {
  require @side > 1

  half = @side / 2
  Square {
    x: if quarter % 2 == 0 { @x } else { @x + half },
    y: if quarter < 2 { @y } else { @y + half },
    side: half,
  }
}

// Every cell of a square is in exactly one of its quarters, and no other cell is in any.
pub proof fn quarters_tile(square: Square, x: Int, y: Int) {
  require square.side > 1

  claim [0, 1, 2, 3].count(quarter => square.quarter(quarter).rect().has(x, y))
    == Int(square.rect().has(x, y))
}

test "rectangles that only touch don't overlap" {
  field = Rect { left: 2, top: 2, right: 5, bottom: 4 }
  expect field.overlap(Rect { left: 5, top: 0, right: 9, bottom: 9 }) is none
  expect field.overlap(Rect { left: 4, top: 0, right: 9, bottom: 3 })
    == Rect { left: 4, top: 2, right: 5, bottom: 3 }
}

expect Square { x: 8, y: 0, side: 8 }.quarter(2) == Square { x: 8, y: 4, side: 4 }
expect Square.whole(max_side).rect().cells() == 1 << 60
