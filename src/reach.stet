// What a patch is, cell by cell. Nothing here runs: it's what the claims about patches are stated
// in.
import ./cover { Cover }
import ./grid { Point, Rect, Side, Square }
import ./ground { Shelf }
import ./polygon { Polygon, is_inside }
import ./tree { Tree }

// A map, the cell whose patch is wanted, and any parcel that it has to keep to.
pub spec data Search { shelf: Shelf, root: Tree, side: Side, spot: Point, parcel: Polygon? = none }

pub spec fn is_within(parcel: Polygon?, x: Int, y: Int) -> Bool {
  if parcel is some(rings) { is_inside(rings, x, y) } else { true }
}

// The cells of one cover, in a parcel or else on the whole map.
pub spec data Land { shelf: Shelf, root: Tree, side: Side, cover: Cover, parcel: Polygon? }

pub spec fn Land.has(self, x: Int, y: Int) -> Bool {
  0 <= x < @side
    and 0 <= y < @side
    and is_within(@parcel, x, y)
    and ground.cover_at(@shelf, @root, Square.whole(@side), x, y) == @cover
}

pub spec fn Land.cells_in(self, square: Square) -> Int {
  ground.count_where(square, (x, y) => @has(x, y))
}

pub spec fn Land.search(self, spot: Point) -> Search {
  Search { shelf: @shelf, root: @root, side: @side, spot, parcel: @parcel }
}

pub spec data Steps { count: Int }

pub spec fn Search.cover_at(self, x: Int, y: Int) -> Cover? {
  ground.cover_at(@shelf, @root, Square.whole(@side), x, y)
}

// The cell is on the map and in the parcel, and has the spot's cover.
pub spec fn Search.matches(self, x: Int, y: Int) -> Bool {
  0 <= x < @side
    and 0 <= y < @side
    and is_within(@parcel, x, y)
    and @cover_at(x, y) == @cover_at(@spot.x, @spot.y)
}

// A walk of at most this many steps leads from the spot to the cell. Each step crosses a side that
// two cells share, and none leaves the spot's cover or the parcel.
pub spec fn Search.reaches_in(self, steps: Int, x: Int, y: Int) -> Bool {
  decreases steps

  if not @matches(x, y) { return false }
  if x == @spot.x and y == @spot.y { return true }
  steps > 0
    and (@reaches_in(steps - 1, x - 1, y)
      or @reaches_in(steps - 1, x + 1, y)
      or @reaches_in(steps - 1, x, y - 1)
      or @reaches_in(steps - 1, x, y + 1))
}

pub spec fn Search.reaches(self, x: Int, y: Int) -> Bool {
  any steps: Steps { steps.count >= 0 and @reaches_in(steps.count, x, y) }
}

// The number of cells that some walk reaches.
pub spec fn Search.patch_cells(self) -> Int {
  ground.count_where(Square.whole(@side), (x, y) => @reaches(x, y))
}

proof fn walk_reaches(search: Search, steps: Steps, x: Int, y: Int) {
  require steps.count >= 0, search.reaches_in(steps.count, x, y)
  claim search.reaches(x, y)
}

pub proof fn spot_is_reached(search: Search) {
  require search.matches(search.spot.x, search.spot.y)
  claim search.reaches(search.spot.x, search.spot.y)
}

pub proof fn one_step_on(search: Search, from_x: Int, from_y: Int, x: Int, y: Int) {
  require (x - from_x).abs() + (y - from_y).abs() == 1
  claim if search.reaches(from_x, from_y) and search.matches(x, y) { search.reaches(x, y) }

  prove every steps: Steps {
    if steps.count >= 0
        and search.reaches_in(steps.count, from_x, from_y)
        and search.matches(x, y) {
      search.reaches(x, y)
    }
  } by {
    walk_reaches(search, Steps { count: steps.count + 1 }, x, y)
  }
}

// A leaf that has the spot's cover, and one cell in the patch, has all of them there.
pub proof fn leaf_is_reached(search: Search, leaf: Rect, from: Point) {
  require every x: Int, y: Int {
    if leaf.has(x, y) { search.matches(x, y) }
  }

  require leaf.has(from.x, from.y), search.reaches(from.x, from.y)
  claim every x: Int, y: Int {
    if leaf.has(x, y) { search.reaches(x, y) }
  } by {
    if leaf.has(x, y) { walk_in_leaf(search, leaf, from, x, y) }
  }
}

proof fn walk_in_leaf(search: Search, leaf: Rect, from: Point, x: Int, y: Int) {
  require every a: Int, b: Int {
    if leaf.has(a, b) { search.matches(a, b) }
  }

  require leaf.has(from.x, from.y), search.reaches(from.x, from.y), leaf.has(x, y)
  decreases (x - from.x).abs() + (y - from.y).abs()
  claim search.reaches(x, y)

  if x != from.x {
    nearer = if x < from.x { x + 1 } else { x - 1 }
    walk_in_leaf(search, leaf, from, nearer, y)
    one_step_on(search, nearer, y, x, y)
  } else if y != from.y {
    nearer = if y < from.y { y + 1 } else { y - 1 }
    walk_in_leaf(search, leaf, from, x, nearer)
    one_step_on(search, x, nearer, x, y)  // As above, but along a column.
  }
}

// The cell is outside the leaf, and shares a side with one of its cells.
pub spec fn is_beside(leaf: Rect, x: Int, y: Int) -> Bool {
  (leaf.top <= y < leaf.bottom and (x == leaf.left - 1 or x == leaf.right))
    or (leaf.left <= x < leaf.right and (y == leaf.top - 1 or y == leaf.bottom))
}

pub proof fn sides_are_reached(search: Search, leaf: Rect) {
  require leaf.left < leaf.right, leaf.top < leaf.bottom
  require every x: Int, y: Int {
    if leaf.has(x, y) { search.reaches(x, y) }
  }

  claim every x: Int, y: Int {
    if is_beside(leaf, x, y) and search.matches(x, y) { search.reaches(x, y) }
  } by {
    one_step_on(
      search,
      min(max(x, leaf.left), leaf.right - 1),
      min(max(y, leaf.top), leaf.bottom - 1),
      x,
      y,
    )
  }
}

// A patch only depends on which cells match. So the ground outside a parcel can't change it.
pub proof fn same_cells_same_patch(a: Search, b: Search) {
  require a.side == b.side, a.spot == b.spot
  require every x: Int, y: Int { a.matches(x, y) == b.matches(x, y) }
  claim a.patch_cells() == b.patch_cells()

  // This is by induction on the length of the walk.
  prove every x: Int, y: Int, steps: Steps {
    a.reaches_in(steps.count, x, y) == b.reaches_in(steps.count, x, y)
  }

  ground.count_same(Square.whole(a.side), (x, y) => a.reaches(x, y), (x, y) => b.reaches(x, y))
}
