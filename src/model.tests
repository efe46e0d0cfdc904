// Slow and obvious versions of the rules, which the tests compare with the real code.
import ./grid { Point }

// Few lines, so that generated corners often coincide or line up.
pub const small_side = 16
pub type SmallLine = Int where 0 <= it <= small_side
pub type Corners = List<(SmallLine, SmallLine)> where it.size >= 3

pub fn points(corners: [(Int, Int)]) -> List<Point> { corners.map(((x, y)) => Point { x, y }) }

// Counts the edges that are strictly east of the cell's center, where the code counts the others.
pub fn is_inside(corners: [Point], x: Int, y: Int) -> Bool {
  var inside = false
  for at, a in corners {
    b = corners[(at + 1) % corners.size]
    if (a.y <= y) == (b.y <= y) { continue }

    // The edge meets the middle of the row at numerator / (2 * rise).
    rise = i128(b.y - a.y)
    numerator = 2 * rise * i128(a.x) + i128(b.x - a.x) * i128(2 * y + 1 - 2 * a.y)
    center = rise * i128(2 * x + 1)
    if (rise > 0 and numerator > center) or (rise < 0 and numerator < center) {
      inside = not inside
    }
  }

  inside
}
