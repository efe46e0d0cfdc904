// Decides which squares a polygon covers, without visiting their cells.
//
// A cell is inside if a ray that runs west from its center crosses an odd number of edges. A center
// that's exactly on an edge counts as east of it, so two polygons that share an edge never both
// take a cell, and leave none out.
import ./grid { Line, Point, Square }

// Its corners, in either direction. The last one is joined to the first.
pub type Polygon = List<Point> where it.size >= 3

data Edge { north: Point, south: Point } where north.y <= south.y

fn Edge.between(a: Point, b: Point) -> Edge {
  if a.y <= b.y { Edge { north: a, south: b } } else { Edge { north: b, south: a } }
}

// Whether the edge's line meets this row at or before this cell's center. Both sides are doubled,
// to keep the center's halves whole.
fn Edge.is_west_of(self, x: Line, y: Line) -> Bool {
  (@south.x - @north.x) * (2 * (y - @north.y) + 1)
    <= (@south.y - @north.y) * (2 * (x - @north.x) + 1)
}

// What decides the cells of one square. An edge that's wholly west of the square crosses the ray of
// every cell in its rows, so all that's kept of it is the rows where that starts and stops. Those
// cancel where two such edges meet, and so an outline shrinks along with its square.
pub type Outline {
  pub readonly square: Square,
  edges: List<Edge> = [],       // those that pass between the square's cells
  flips: List<Line> = [],       // the rows from which the other edges give the opposite answer
  starts_inside: Bool = false,  // their answer for the top row
}

pub type Coverage = outside | partly | inside

pub fn Outline.of(polygon: Polygon, square: Square) -> Outline {
  edges =
    List.filled_by(polygon.size, at => Edge.between(polygon[at], polygon[(at + 1) % polygon.size]))
  Outline { square, edges }.within(square)
}

// A single cell is never :partly covered.
pub fn Outline.coverage(self) -> Coverage {
  if not @edges.is_empty() or not @flips.is_empty() { return :partly }
  if @starts_inside { :inside } else { :outside }
}

// The outline for a part of this one's square.
pub fn Outline.within(self, square: Square) -> Outline {
  var part = Outline { square, starts_inside: @starts_inside }
  for row in @flips { part.flip_from(row) }
  for edge in @edges { part.add(edge) }
  if part.flips.size > 1 { part.flips = without_pairs(take part.flips) }
  part
}

fn Outline.flip_from(edit self, row: Line) {
  if row <= @square.y {
    @starts_inside = not @starts_inside
  } else if row < @square.y + @square.side {
    @flips.push(row)
  }
}

fn Outline.add(edit self, edge: Edge) {
  rect = @square.rect()
  (top, bottom) = (max(edge.north.y, rect.top), min(edge.south.y, rect.bottom))
  if top >= bottom { return }

  // An edge is straight, so its first and last rows here speak for those in between.
  if edge.is_west_of(rect.left, top) and edge.is_west_of(rect.left, bottom - 1) {
    @flip_from(top)
    @flip_from(bottom)
  } else if edge.is_west_of(rect.right - 1, top) or edge.is_west_of(rect.right - 1, bottom - 1) {
    @edges.push(edge)
  }
}

// Two flips in the same row undo each other.
fn without_pairs(take rows: List<Line>) -> List<Line> {
  rows.sort()
  var kept = List<Line>()
  for row in rows {
    if kept.last() == row { _ = kept.pop() } else { kept.push(row) }
  }

  kept
}
