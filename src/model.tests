// Slow and obvious versions of the rules, which the tests compare with the real code.
import random
import ./cover { Cover }
import ./grid { Point, Rect }
import ./labels { Extent }
import ./polygon { Polygon, Ring }

// Few lines, so that generated corners often coincide or line up.
pub const small_side = 16
pub type SmallLine = Int where 0 <= it <= small_side
pub type Corners = List<(SmallLine, SmallLine)> where it.size >= 3

pub fn points(corners: [(Int, Int)]) -> Ring { corners.map(((x, y)) => Point { x, y }) }

pub fn ring_of(corners: Corners) -> Ring { points(corners.map(((x, y)) => (Int(x), Int(y)))) }

// Counts the edges that are strictly east of the cell's center, where the code counts the others.
fn is_inside(corners: [Point], x: Int, y: Int) -> Bool {
  var inside = false
  for at, a in corners {
    b = corners[(at + 1) % corners.size]
    if (a.y <= y) == (b.y <= y) { continue }

    // The edge meets the middle of the row at numerator / (2 * rise).
    rise = i128(b.y - a.y)
    numerator = 2 * rise * i128(a.x) + i128(b.x - a.x) * i128(2 * y + 1 - 2 * a.y)
    center = rise * i128(2 * x + 1)
    if (rise > 0 and numerator > center) or (rise < 0 and numerator < center) {
      inside = not inside
    }
  }

  inside
}

pub fn is_painted(rings: [Ring], x: Int, y: Int) -> Bool {
  rings.count(ring => is_inside(ring, x, y)) % 2 == 1
}

// Large enough to take several levels of the smallest pages.
pub const side = 128
pub type GridLine = Int where 0 <= it <= side
pub data Spot { x: GridLine, y: GridLine }
pub type Shape = List<Spot> where it.size >= 3
pub data Stroke { shape: Shape, cover: Cover }

pub fn Stroke.ring(self) -> Ring { @shape.map(spot => Point { x: spot.x, y: spot.y }) }
pub fn Stroke.polygon(self) -> Polygon { [@ring()] }

// Generated corners tend to be near 0, so these are spread over the whole map.
pub fn scattered_strokes(seed: Size, count: Int) -> List<Stroke> {
  var rng = random.new(seed), strokes = List<Stroke>()
  for _ in 0..count {
    var shape = List<Spot>()
    for _ in 0..3 + rng.below(6) {
      shape.push(Spot { x: rng.below(side + 1), y: rng.below(side + 1) })
    }

    strokes.push(Stroke { shape, cover: Cover.all[rng.below(4)] })
  }

  strokes
}

// One to three rings, which cross themselves and each other.
pub fn scattered_parcel(seed: Size) -> Polygon {
  scattered_strokes(seed + (1 << 16), 1 + seed % 3).map(stroke => stroke.ring())
}

// A map with a value for every cell.
pub data Grid { width: Int = side, cells: List<Cover> = List.filled(side * side, Cover.meadow) }

pub fn Grid.at(self, x: Int, y: Int) -> Cover { @cells[y * @width + x] }

pub fn Grid.paint(edit self, stroke: Stroke) {
  polygon = stroke.polygon()
  for y in 0..@width {
    for x in 0..@width {
      if is_painted(polygon, x, y) { @cells[y * @width + x] = stroke.cover }
    }
  }
}

pub fn Grid.count(self, cover: Cover, rect: Rect) -> Int {
  var cells = 0
  for y in rect.top..rect.bottom {
    for x in rect.left..rect.right { cells += Int(@at(x, y) == cover) }
  }

  cells
}

pub fn Grid.count_within(self, cover: Cover, parcel: Polygon) -> Int {
  var cells = 0
  for y in 0..@width {
    for x in 0..@width {
      cells += Int(@at(x, y) == cover and is_painted(parcel, x, y))
    }
  }

  cells
}

pub fn Grid.patch_cells(self, x: Int, y: Int, parcel: Polygon? = none) -> Int {
  var seen = List.filled(@width * @width, false)
  @walk(x, y, parcel, edit seen).size
}

// Walks from cell to cell, and returns those that it hadn't seen.
fn Grid.walk(self, x: Int, y: Int, parcel: Polygon?, edit seen: List<Bool>) -> List<Point> {
  var waiting: List<(Int, Int)> = [(x, y)], cells = List<Point>()
  while waiting.pop() is some((a, b)) {
    if not (0 <= a < @width and 0 <= b < @width) { continue }
    if seen[b * @width + a] or @at(a, b) != @at(x, y) { continue }
    if parcel is some(rings) and not is_painted(rings, a, b) { continue }
    seen[b * @width + a] = true
    cells.push(Point { x: a, y: b })
    waiting.extend([(a - 1, b), (a + 1, b), (a, b - 1), (a, b + 1)])
  }

  cells
}

// Going row by row meets each patch at its first cell, and the sort keeps ties in that order.
pub fn Grid.patches(self, cover: Cover, parcel: Polygon? = none) -> List<Extent> {
  var seen = List.filled(@width * @width, false), found = List<Extent>()
  for y in 0..@width {
    for x in 0..@width {
      if @at(x, y) != cover { continue }
      cells = @walk(x, y, parcel, edit seen)
      if cells.is_empty() { continue }
      (xs, ys) = (cells.map(cell => cell.x).sorted(), cells.map(cell => cell.y).sorted())
      last = cells.size - 1
      box = Rect { left: xs[0], top: ys[0], right: xs[last] + 1, bottom: ys[last] + 1 }
      found.push(Extent { cells: cells.size, first: Point { x, y }, box })
    }
  }

  found.sorted_by(patch => -patch.cells)
}

// Works as on paper, a digit at a time. A hectare is 10^8 square centimeters, so the point goes
// eight digits from the end, and the third digit after it decides the rounding.
pub fn hectares(cells: Int, cell_cm: Int) -> Text {
  var digits = cells.zero_pad(30).bytes.map(digit => Int(digit - '0')), carry = 0
  for at in reverse 0..digits.size {
    product = digits[at] * cell_cm * cell_cm + carry
    digits[at] = product % 10
    carry = product / 10
  }

  point = digits.size - 8
  if digits[point + 2] >= 5 {
    var at = point + 1
    while digits[at] == 9 {
      digits[at] = 0
      at -= 1
    }

    digits[at] += 1
  }

  first = digits[..point].find_where(digit => digit != 0) else (point - 1)
  whole = digits[first..point].map(digit => "{digit}").join("")
  "{whole}.{digits[point]}{digits[point + 1]}"
}

// Rounds each count's hectares down, and then hands out the hundredths that the rounded total still
// lacks, one at a time, to the first of those that have lost most.
pub fn shared_hectares(counts: [Int], cell_cm: Int) -> List<Text> {
  exact = counts.map(cells => i128(cells) * cell_cm * cell_cm)
  total = (exact.sum() + 500_000) / 1_000_000
  var shares = exact.map(square_cm => square_cm / 1_000_000)
  while shares.sum() < total {
    lost = List.filled_by(counts.size, at => exact[at] - shares[at] * 1_000_000)
    shares[lost.find(lost.max() else never) else never] += 1
  }

  shares.map(share => "{share / 100}.{share / 10 % 10}{share % 10}")
}
