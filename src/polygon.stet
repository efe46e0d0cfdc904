// Decides which squares a polygon covers, without visiting their cells.
//
// A cell is inside a ring if a ray that runs west from its center crosses an odd number of its
// edges. A center that's exactly on an edge counts as east of it, so two rings that share an edge
// never both take a cell, and leave none out.
import ./grid { Line, Point, Rect, Square, max_side }

// Its corners, in either direction. The last one is joined to the first.
pub type Ring = List<Point> where it.size >= 3

// The ground that's inside an odd number of these rings.
pub type Polygon = List<Ring> where it.size >= 1

// The rule, one cell at a time. The rest of this file is proved to agree with it.
pub spec fn is_inside(polygon: [Ring], x: Int, y: Int) -> Bool {
  polygon.count(ring => is_in_ring(ring, x, y)) % 2 == 1
}

spec fn is_in_ring(ring: [Point], x: Int, y: Int) -> Bool {
  range_list(0, ring.size).count(at => crosses_ray(ring[at], ring[(at + 1) % ring.size], x, y)) % 2
    == 1
}

spec fn crosses_ray(a: Point, b: Point, x: Int, y: Int) -> Bool {
  (north, south) = if a.y <= b.y { (a, b) } else { (b, a) }
  north.y <= y < south.y
    and (south.x - north.x) * (2 * (y - north.y) + 1)
      <= (south.y - north.y) * (2 * (x - north.x) + 1)
}

// A rectangle has its own cells and no others.
pub proof fn rectangle_has_its_cells(rect: Rect, x: Int, y: Int) {
  claim is_in_ring(
    [
      Point { x: rect.left, y: rect.top },
      Point { x: rect.right, y: rect.top },
      Point { x: rect.right, y: rect.bottom },
      Point { x: rect.left, y: rect.bottom },
    ],
    x,
    y,
  ) == rect.has(x, y)
}

data Edge { north: Point, south: Point } where north.y <= south.y

fn Edge.between(a: Point, b: Point) -> Edge {
  if a.y <= b.y { Edge { north: a, south: b } } else { Edge { north: b, south: a } }
}

// Whether the edge's line meets this row at or before this cell's center. Both sides are doubled,
// to keep the center's halves whole.
fn Edge.is_west_of(self, x: Line, y: Line) -> Bool {
  (@south.x - @north.x) * (2 * (y - @north.y) + 1)
    <= (@south.y - @north.y) * (2 * (x - @north.x) + 1)
}

spec fn Edge.crosses(self, x: Int, y: Int) -> Bool { crosses_ray(@north, @south, x, y) }

// What decides the cells of one square. An edge that's wholly west of the square crosses the ray of
// every cell in its rows, so all that's kept of it is the rows where that starts and stops. Those
// cancel where two such edges meet, and so an outline shrinks along with its square.
pub type Outline {
  pub readonly square: Square,
  edges: List<Edge> = [],       // those that pass between the square's cells
  flips: List<Line> = [],       // the rows from which the other edges give the opposite answer
  starts_inside: Bool = false,  // their answer for the top row
}

// Whether the outline takes this cell of its square.
pub spec fn Outline.has(self, x: Int, y: Int) -> Bool {
  (Int(@starts_inside) + @flips.count(row => row <= y) + @edges.count(edge => edge.crosses(x, y)))
      % 2
    == 1
}

pub spec fn Outline.is_settled_if_cell(self) -> Bool {
  if @square.side == 1 { @edges.is_empty() and @flips.is_empty() }
}

pub type Coverage = outside | partly | inside

pub fn Outline.of(polygon: Polygon, square: Square) -> Outline {
  claim result.square == square and result.is_settled_if_cell()
  claim every x: Int, y: Int {
    if square.rect().has(x, y) { result.has(x, y) == is_inside(polygon, x, y) }
  }

  var edges = List<Edge>()
  for at, ring in polygon {
    invariant every x: Int, y: Int {
      (edges.count(edge => edge.crosses(x, y)) % 2 == 1) == is_inside(polygon[..at], x, y)
    }

    edges.append(edges_of(ring))
  }

  Outline { square, edges }.within(square)
}

pub fn has_cell(polygon: Polygon, cell: Point) -> Bool {
  require cell.x < max_side and cell.y < max_side
  claim result == is_inside(polygon, cell.x, cell.y)

  Outline.of(polygon, Square { x: cell.x, y: cell.y, side: 1 }).coverage() is :inside
}

fn edges_of(ring: Ring) -> List<Edge> {
  claim every x: Int, y: Int {
    (result.count(edge => edge.crosses(x, y)) % 2 == 1) == is_in_ring(ring, x, y)
  }

  List.filled_by(ring.size, at => Edge.between(ring[at], ring[(at + 1) % ring.size]))
}

// A single cell is never :partly covered.
pub fn Outline.coverage(self) -> Coverage {
  claim if result is not :partly {
    every x: Int, y: Int { @has(x, y) == (result is :inside) }
  }

  if not @edges.is_empty() or not @flips.is_empty() { return :partly }
  if @starts_inside { :inside } else { :outside }
}

// The outline for a part of this one's square.
pub fn Outline.within(self, square: Square) -> Outline {
  claim result.square == square and result.is_settled_if_cell()
  claim every x: Int, y: Int {
    if square.rect().has(x, y) { result.has(x, y) == @has(x, y) }
  }

  var part = Outline { square, starts_inside: @starts_inside }
  for at, row in @flips {
    invariant every x: Int, y: Int {
      if square.rect().has(x, y) {
        part.has(x, y) == ((Int(@starts_inside) + @flips[..at].count(flip => flip <= y)) % 2 == 1)
      }
    }

    part.flip_from(row)
  }

  for at, edge in @edges {
    invariant every x: Int, y: Int {
      if square.rect().has(x, y) {
        part.has(x, y)
          == ((
            Int(@starts_inside) + @flips.count(flip => flip <= y)
              + @edges[..at].count(done => done.crosses(x, y))
          ) % 2 == 1)
      }
    }

    part.add(edge)
  }

  if part.flips.size > 1 { part.flips = without_pairs(take part.flips) }
  part
}

fn Outline.flip_from(edit self, row: Line) {
  claim @square == old @square
  claim if (old self).is_settled_if_cell() { @is_settled_if_cell() }
  claim every x: Int, y: Int {
    if @square.rect().has(x, y) { @has(x, y) == ((old self).has(x, y) != (row <= y)) }
  }

  if row <= @square.y {
    @starts_inside = not @starts_inside
  } else if row < @square.y + @square.side {
    @flips.push(row)
  }
}

fn Outline.add(edit self, edge: Edge) {
  claim @square == old @square
  claim if (old self).is_settled_if_cell() { @is_settled_if_cell() }
  claim every x: Int, y: Int {
    if @square.rect().has(x, y) { @has(x, y) == ((old self).has(x, y) != edge.crosses(x, y)) }
  }

  rect = @square.rect()
  (top, bottom) = (max(edge.north.y, rect.top), min(edge.south.y, rect.bottom))
  if top >= bottom { return }

  // An edge is straight, so its first and last rows here speak for those in between.
  prove every x in rect.left..rect.right {
    every y in top..bottom {
      is_settled_by_corners(edge, Rect { ..rect, top, bottom }, x, y)
    }
  } by {
    edge_is_straight(edge, Rect { ..rect, top, bottom }, x, y)
  }

  if edge.is_west_of(rect.left, top) and edge.is_west_of(rect.left, bottom - 1) {
    @flip_from(top)
    @flip_from(bottom)
  } else if edge.is_west_of(rect.right - 1, top) or edge.is_west_of(rect.right - 1, bottom - 1) {
    @edges.push(edge)
  }
}

// Two flips in the same row undo each other.
fn without_pairs(take rows: List<Line>) -> List<Line> {
  claim every y: Int {
    result.count(row => row <= y) % 2 == (old rows).count(row => row <= y) % 2
  }

  rows.sort()
  var kept = List<Line>()
  for at, row in rows {
    invariant every y: Int {
      kept.count(flip => flip <= y) % 2 == rows[..at].count(flip => flip <= y) % 2
    }

    if kept.last() == row { _ = kept.pop() } else { kept.push(row) }
  }

  kept
}

spec fn is_settled_by_corners(edge: Edge, rect: Rect, x: Int, y: Int) -> Bool {
  if edge.crosses(x, y) {
    edge.crosses(rect.right - 1, rect.top) or edge.crosses(rect.right - 1, rect.bottom - 1)
  } else {
    not (edge.crosses(rect.left, rect.top) and edge.crosses(rect.left, rect.bottom - 1))
  }
}

proof fn edge_is_straight(edge: Edge, rect: Rect, x: Int, y: Int) {
  require rect.has(x, y), edge.north.y <= rect.top, rect.bottom <= edge.south.y
  claim is_settled_by_corners(edge, rect, x, y)
}
