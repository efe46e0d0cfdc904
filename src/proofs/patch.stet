// Why a flood fills all of the patch, each cell once, and nothing else.
part of patch

// Whether the node is the search's own tree for this square.
spec fn has_node(search: Search, node: Tree, square: Square) -> Bool {
  is_whole(search.shelf, node, square.side)
    and Square.whole(search.side).rect().encloses(square.rect())
    and every x: Int, y: Int {
      if square.rect().has(x, y) {
        cover_at(search.shelf, node, square, x, y) == search.cover_at(x, y)
      }
    }
}

spec fn has_quad(search: Search, quad: Quad, square: Square) -> Bool {
  square.side > 1 and every at in 0..4 { has_node(search, quad.quarters[at], square.quarter(at)) }
}

proof fn quarters_are_nodes(search: Search, node: Tree, square: Square) {
  require has_node(search, node, square)
  claim if ground.quad_of(search.shelf, node) is some(quad) { has_quad(search, quad, square) }
}

// The strip is on the map, and any of its cells that has the spot's cover is in the patch.
spec fn leads_to(search: Search, strip: Rect) -> Bool {
  strip.right <= search.side and strip.bottom <= search.side and every x: Int, y: Int {
    if strip.has(x, y) and search.matches(x, y) { search.reaches(x, y) }
  }
}

spec fn count_filled(leaves: [Rect], side: Side) -> Int {
  ground.count_where(Square.whole(side), (x, y) => is_in_any(leaves, x, y))
}

// All that has been filled is in the patch, and has been counted once.
spec fn is_counted(search: Search, leaves: [Rect], cells: Int) -> Bool {
  cells == count_filled(leaves, search.side) and every x: Int, y: Int {
    if is_in_any(leaves, x, y) { search.reaches(x, y) }
  }
}

spec fn Flood.is_sound(self, search: Search) -> Bool {
  @map_side == search.side
    and search.parcel is none
    and search.cover_at(search.spot.x, search.spot.y) == @cover
    and @marks.is_sound(search.shelf)
    and is_counted(search, @marks.leaves, @cells)
    and every strip in @strips { leads_to(search, strip) }
}

// The cell should be filled next: it's the spot, or it has the same cover and a filled neighbor.
spec fn is_due(search: Search, leaves: [Rect], x: Int, y: Int) -> Bool {
  search.matches(x, y)
    and not is_in_any(leaves, x, y)
    and ((x == search.spot.x and y == search.spot.y)
      or is_in_any(leaves, x - 1, y)
      or is_in_any(leaves, x + 1, y)
      or is_in_any(leaves, x, y - 1)
      or is_in_any(leaves, x, y + 1))
}

// The cell is due, but no waiting strip has it. That's only so for a strip that's on its way down.
spec fn Flood.lacks_strip(self, search: Search, x: Int, y: Int) -> Bool {
  is_due(search, @marks.leaves, x, y) and not is_in_any(@strips, x, y)
}

spec fn Flood.can_take(self, search: Search, strip: Rect) -> Bool {
  @is_sound(search) and leads_to(search, strip)
}

spec fn Flood.can_go_down(
  self,
  search: Search,
  quad: Quad,
  square: Square,
  strip: Rect,
  first_mark: Size,
) -> Bool {
  pages_agree_with(search.shelf)
    and @can_take(search, strip)
    and has_quad(search, quad, square)
    and is_laid_out(@marks.places, quad, square, first_mark)
}

// The part of the strip that's in the square has been dealt with, and no other cell was dropped.
spec fn Flood.has_taken(self, before: Flood, search: Search, strip: Rect, square: Square) -> Bool {
  @is_sound(search) and every x: Int, y: Int {
    if @lacks_strip(search, x, y) {
      before.lacks_strip(search, x, y) and not (strip.has(x, y) and square.rect().has(x, y))
    }
  }
}

spec fn Flood.extends(self, before: Flood) -> Bool {
  before.marks.places.is_prefix_of(@marks.places) and before.strips.is_prefix_of(@strips)
}

// None of the strips from `first` on is within the square.
spec fn lead_out(strips: [Rect], first: Size, square: Square) -> Bool {
  every at in first..strips.size { not square.rect().encloses(strips[at]) }
}

proof fn leaf_adds_its_cells(leaves: [Rect], leaf: Rect, side: Side) {
  require leaf.right <= side, leaf.bottom <= side
  require every x: Int, y: Int {
    if leaf.has(x, y) { not is_in_any(leaves, x, y) }
  }

  claim count_filled(leaves + [leaf], side)
    == count_filled(leaves, side) + (leaf.right - leaf.left) * (leaf.bottom - leaf.top)

  ground.count_rect(Square.whole(side), leaf, (x, y) => leaf.holds(x, y))
  ground.count_both(
    Square.whole(side),
    (x, y) => is_in_any(leaves, x, y),
    (x, y) => leaf.holds(x, y),
    (x, y) => is_in_any(leaves + [leaf], x, y),
  )
}

// Once no cell is due, the flood has the whole patch.
proof fn patch_is_filled(search: Search, leaves: [Rect], cells: Int) {
  require is_counted(search, leaves, cells)
  require every x: Int, y: Int { not is_due(search, leaves, x, y) }
  claim cells == search.patch_cells()

  prove every x: Int, y: Int, steps: reach.Steps {
    if search.reaches_in(steps.count, x, y) { is_in_any(leaves, x, y) }
  } by {
    walk_is_filled(search, leaves, steps.count, x, y)
  }

  ground.count_same(
    Square.whole(search.side),
    (x, y) => is_in_any(leaves, x, y),
    (x, y) => search.reaches(x, y),
  )
}

proof fn walk_is_filled(search: Search, leaves: [Rect], steps: Int, x: Int, y: Int) {
  require every a: Int, b: Int { not is_due(search, leaves, a, b) }
  decreases steps
  claim if search.reaches_in(steps, x, y) { is_in_any(leaves, x, y) }

  if steps > 0 and search.matches(x, y) {
    walk_is_filled(search, leaves, steps - 1, x - 1, y)
    walk_is_filled(search, leaves, steps - 1, x + 1, y)
    walk_is_filled(search, leaves, steps - 1, x, y - 1)
    walk_is_filled(search, leaves, steps - 1, x, y + 1)
  }
}
