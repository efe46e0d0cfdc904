// What a patch is, cell by cell. Nothing here runs: it's what the claims about patches are stated
// in.
import ./cover { Cover }
import ./grid { Point, Side, Square }
import ./ground { Shelf }
import ./tree { Tree }

// A map, and the cell whose patch is wanted.
pub spec data Search { shelf: Shelf, root: Tree, side: Side, spot: Point }

pub spec data Steps { count: Int }

pub spec fn Search.whole(self) -> Square { Square { x: 0, y: 0, side: @side } }

pub spec fn Search.cover_at(self, x: Int, y: Int) -> Cover? {
  ground.cover_at(@shelf, @root, @whole(), x, y)
}

// The cell is on the map, and has the spot's cover.
pub spec fn Search.matches(self, x: Int, y: Int) -> Bool {
  0 <= x < @side and 0 <= y < @side and @cover_at(x, y) == @cover_at(@spot.x, @spot.y)
}

// A walk of at most this many steps leads from the spot to the cell. Each step crosses a side that
// two cells share, and none leaves the spot's cover.
pub spec fn Search.reaches_in(self, steps: Int, x: Int, y: Int) -> Bool {
  decreases steps

  if not @matches(x, y) { return false }
  if x == @spot.x and y == @spot.y { return true }
  steps > 0
    and (@reaches_in(steps - 1, x - 1, y)
      or @reaches_in(steps - 1, x + 1, y)
      or @reaches_in(steps - 1, x, y - 1)
      or @reaches_in(steps - 1, x, y + 1))
}

pub spec fn Search.reaches(self, x: Int, y: Int) -> Bool {
  any steps: Steps { steps.count >= 0 and @reaches_in(steps.count, x, y) }
}

// Counts, one by one, the cells that some walk reaches.
pub spec fn Search.patch_cells(self) -> Int {
  range_list(0, @side).sum(y => @patch_cells_in_row(y))
}

pub spec fn Search.patch_cells_in_row(self, y: Int) -> Int {
  range_list(0, @side).count(x => @reaches(x, y))
}

proof fn walk_reaches(search: Search, steps: Steps, x: Int, y: Int) {
  require steps.count >= 0, search.reaches_in(steps.count, x, y)
  claim search.reaches(x, y)
}

pub proof fn spot_is_reached(search: Search) {
  require search.spot.x < search.side, search.spot.y < search.side
  claim search.reaches(search.spot.x, search.spot.y)
}

pub proof fn one_step_on(search: Search, from_x: Int, from_y: Int, x: Int, y: Int) {
  require (x - from_x).abs() + (y - from_y).abs() == 1
  claim if search.reaches(from_x, from_y) and search.matches(x, y) { search.reaches(x, y) }

  prove every steps: Steps {
    if steps.count >= 0
        and search.reaches_in(steps.count, from_x, from_y)
        and search.matches(x, y) {
      search.reaches(x, y)
    }
  } by {
    walk_reaches(search, Steps { count: steps.count + 1 }, x, y)
  }
}
