// Why two cells end up with the same root just when a walk leads from one to the other.
part of census

spec fn is_quad_of(land: Land, quad: Quad, square: Square, cover: Cover) -> Bool {
  square.side > 1 and every at in 0..4 {
    is_tree_of(land, quad.quarters[at], square.quarter(at), cover)
  }
}

proof fn quarters_are_trees(land: Land, node: Tree, square: Square, cover: Cover) {
  require is_tree_of(land, node, square, cover)
  claim if ground.quad_of(land.shelf, node) is some(quad) { is_quad_of(land, quad, square, cover) }
}

// Whether the square is on the map, and all land, or else has none.
spec fn is_all(land: Land, square: Square, is_land: Bool) -> Bool {
  Square.whole(land.side).rect().encloses(square.rect()) and every x: Int, y: Int {
    if square.rect().holds(x, y) { land.has(x, y) == is_land }
  }
}

// The cell (x, y) is just east or just south of the cell (a, b).
spec fn follows(a: Int, b: Int, x: Int, y: Int) -> Bool {
  (x == a + 1 and y == b) or (x == a and y == b + 1)
}

// What's north or west of the map counts as passed from the start.
spec fn Sweep.is_past(self, x: Int, y: Int) -> Bool {
  x < 0 or y < 0 or @passed.any(rect => rect.holds(x, y))
}

spec fn Sweep.has_true_frontier(self) -> Bool {
  @frontier.is_sound() and every a: Int, b: Int, x: Int, y: Int {
    if follows(a, b, x, y) and @is_past(a, b) and not @is_past(x, y) {
      @frontier.label_at(a - y) == @labels.label_at(a, b)
    }
  }
}

// A walk from the spot reaches all of a root's cells, or none of them.
spec fn roots_are_joined(labels: Labels, land: Land, spot: Point) -> Bool {
  search = land.search(spot)
  not land.has(spot.x, spot.y) or every a: Int, b: Int, x: Int, y: Int {
    if labels.root_at(a, b) is some(root) and labels.root_at(x, y) == root {
      search.reaches(a, b) == search.reaches(x, y)
    }
  }
}

// Both cells have labels, which haven't been merged.
spec fn are_apart(labels: Labels, a: Int, b: Int, x: Int, y: Int) -> Bool {
  labels.root_at(a, b) is some(one) and labels.root_at(x, y) is some(other) and one != other
}

spec fn neighbors_are_merged(labels: Labels) -> Bool {
  every a: Int, b: Int, x: Int, y: Int {
    if follows(a, b, x, y) { not are_apart(labels, a, b, x, y) }
  }
}

spec fn Sweep.is_sound(self, land: Land, spot: Point) -> Bool {
  @labels.is_sound(Square.whole(land.side))
    and (every x: Int, y: Int {
      (@labels.label_at(x, y) is not none) == (@is_past(x, y) and land.has(x, y))
    })
    and @has_true_frontier()
    and roots_are_joined(@labels, land, spot)
    and neighbors_are_merged(@labels)
}

// All that's north and west of the square has been passed, and nothing from there on.
spec fn Sweep.has_come_to(self, square: Square) -> Bool {
  every x: Int, y: Int {
    if x >= square.x and y >= square.y {
      not @is_past(x, y)
    } else if x < square.x + square.side and y < square.y + square.side {
      @is_past(x, y)
    }
  }
}

spec fn Sweep.is_ready(self, land: Land, spot: Point, square: Square) -> Bool {
  @is_sound(land, spot) and @has_come_to(square)
}

// It has passed this many of the square's quarters.
spec fn Sweep.has_quarters(self, before: Sweep, square: Square, count: Int) -> Bool {
  every x: Int, y: Int {
    @is_past(x, y)
      == (before.is_past(x, y)
        or (square.rect().holds(x, y) and ground.quarter_with(square, x, y) < count))
  }
}

spec fn Sweep.has_passed(self, before: Sweep, land: Land, spot: Point, square: Square) -> Bool {
  @is_sound(land, spot) and @has_quarters(before, square, 4)
}

spec fn is_step_of(square: Square, step: Int) -> Bool {
  square.x - square.y - square.side <= step < square.x - square.y + square.side
}

// It may have taken some labels off the square's steps.
spec fn Sweep.is_taking(self, before: Sweep, square: Square) -> Bool {
  @frontier.is_open()
    and @frontier.from == square.x - square.y - square.side
    and @frontier.to == square.x - square.y + square.side
    and every step: Int {
      @frontier.label_at(step) == before.frontier.label_at(step)
        or (is_step_of(square, step) and @frontier.label_at(step) is none)
    }
}

// The leaf has the label, and each neighbor that it hasn't been merged with is on the frontier.
spec fn Sweep.is_filling(
  self,
  before: Sweep,
  land: Land,
  spot: Point,
  leaf: Square,
  label: Size,
) -> Bool {
  @is_taking(before, leaf)
    and @labels.is_sound(Square.whole(land.side))
    and (every x: Int, y: Int {
      @labels.label_at(x, y)
        == if leaf.rect().holds(x, y) { some(label) } else { before.labels.label_at(x, y) }
    })
    and roots_are_joined(@labels, land, spot)
    and every a: Int, b: Int, x: Int, y: Int {
      if follows(a, b, x, y) and are_apart(@labels, a, b, x, y) {
        leaf.rect().holds(x, y) and @frontier.label_at(a - y) == @labels.label_at(a, b)
      }
    }
}

// The cell across this step from the leaf, to its west or north.
spec fn cell_behind(leaf: Square, step: Int) -> (Int, Int) {
  if step < leaf.x - leaf.y { (leaf.x - 1, leaf.x - 1 - step) } else { (leaf.y + step, leaf.y - 1) }
}

// A walk that reaches one of the leaf's cells, or a labeled one behind it, reaches all of those.
spec fn Sweep.has_neighbors(self, land: Land, spot: Point, leaf: Square) -> Bool {
  search = land.search(spot)
  is_reached = search.reaches(leaf.x, leaf.y)
  (every x: Int, y: Int {
    if land.has(spot.x, spot.y) and leaf.rect().holds(x, y) { search.reaches(x, y) == is_reached }
  })
    and every step: Int {
      if is_step_of(leaf, step) and @frontier.label_at(step) is some(label) {
        (x, y) = cell_behind(leaf, step)
        @labels.label_at(x, y) == label
          and if land.has(spot.x, spot.y) { search.reaches(x, y) == is_reached }
      }
    }
}

// Adding the leaf to the patch that it touched first, or to a new one, is a good start.
proof fn filling_starts(
  before: Sweep,
  after: Sweep,
  land: Land,
  spot: Point,
  leaf: Square,
  label: Size,
  touched: Size?,
) {
  require before.is_ready(land, spot, leaf), before.has_neighbors(land, spot, leaf)
  require after.is_taking(before, leaf), after.labels.is_sound(Square.whole(land.side))
  require after.labels.adds(before.labels, leaf.rect(), label)
  require every step: Int {
    after.frontier.label_at(step) == before.frontier.label_at(step)
      or before.frontier.label_at(step) == label
  }

  require if touched is none {
    every x: Int, y: Int {
      leaf.rect().holds(x, y) or after.labels.root_at(x, y) != after.labels.root(label)
    }
  } else {
    any step: Int {
      is_step_of(leaf, step) and before.frontier.label_at(step) == label
    }
  }

  claim after.is_filling(before, land, spot, leaf, label)

  prove roots_are_joined(after.labels, land, spot)
  prove every a: Int, b: Int, x: Int, y: Int {
    if follows(a, b, x, y) and are_apart(after.labels, a, b, x, y) {
      leaf.rect().holds(x, y) and before.frontier.label_at(a - y) == after.labels.label_at(a, b)
    }
  }
}

// So is merging it with another label that has been taken off its steps.
proof fn filling_goes_on(
  before: Sweep,
  earlier: Sweep,
  after: Sweep,
  land: Land,
  spot: Point,
  leaf: Square,
  label: Size,
  other: Size,
) {
  require before.has_neighbors(land, spot, leaf),
    earlier.is_filling(before, land, spot, leaf, label)
  require after.is_taking(before, leaf), after.labels.is_sound(Square.whole(land.side))
  require after.labels.merges(earlier.labels, label, other)
  require every step: Int {
    after.frontier.label_at(step) == earlier.frontier.label_at(step)
      or earlier.frontier.label_at(step) == other
  }

  require any step: Int {
    is_step_of(leaf, step) and before.frontier.label_at(step) == other
  }

  claim after.is_filling(before, land, spot, leaf, label)

  search = land.search(spot)
  prove every x: Int, y: Int {
    root = earlier.labels.root_at(x, y)
    if land.has(spot.x, spot.y)
        and root is not none
        and (root == earlier.labels.root(label) or root == earlier.labels.root(other)) {
      search.reaches(x, y) == search.reaches(leaf.x, leaf.y)
    }
  } by {
    prove earlier.labels.root_at(leaf.x, leaf.y) == earlier.labels.root(label)
  }

  prove roots_are_joined(after.labels, land, spot)
  prove every a: Int, b: Int, x: Int, y: Int {
    if follows(a, b, x, y) and are_apart(after.labels, a, b, x, y) {
      are_apart(earlier.labels, a, b, x, y) and earlier.labels.label_at(a, b) != other
    }
  }
}

// Once its steps have no labels left, no neighbor is still apart.
proof fn filling_ends(
  before: Sweep,
  after: Sweep,
  land: Land,
  spot: Point,
  leaf: Square,
  label: Size,
) {
  require after.is_filling(before, land, spot, leaf, label)
  require every step: Int {
    not is_step_of(leaf, step) or after.frontier.label_at(step) is none
  }

  claim neighbors_are_merged(after.labels)
}

proof fn neighbors_are_joined(sweep: Sweep, land: Land, spot: Point, leaf: Square) {
  require sweep.is_ready(land, spot, leaf), is_all(land, leaf, true)
  claim sweep.has_neighbors(land, spot, leaf)

  search = land.search(spot)
  prove every x: Int, y: Int {
    if land.has(spot.x, spot.y) and leaf.rect().holds(x, y) {
      search.reaches(x, y) == search.reaches(leaf.x, leaf.y)
    }
  } by {
    if search.reaches(x, y) { reach.leaf_is_reached(search, leaf.rect(), Point { x, y }) }
    if search.reaches(leaf.x, leaf.y) {
      reach.leaf_is_reached(search, leaf.rect(), Point { x: leaf.x, y: leaf.y })
    }
  }

  prove every step: Int {
    if is_step_of(leaf, step) and sweep.frontier.label_at(step) is some(label) {
      (x, y) = cell_behind(leaf, step)
      sweep.labels.label_at(x, y) == label
        and if land.has(spot.x, spot.y) { search.reaches(x, y) == search.reaches(leaf.x, leaf.y) }
    }
  } by {
    (a, b) = cell_behind(leaf, step)
    (x, y) = (max(a, leaf.x), max(b, leaf.y))
    prove follows(a, b, x, y)
      and sweep.is_past(a, b)
      and not sweep.is_past(x, y)
      and leaf.rect().holds(x, y)
    reach.one_step_on(search, a, b, x, y)
    reach.one_step_on(search, x, y, a, b)
  }
}

// The square's steps and its cells have the label, and the others are as they were.
spec fn Sweep.has_labeled(self, before: Sweep, square: Square, label: Size?) -> Bool {
  @frontier.is_sound()
    and @has_quarters(before, square, 4)
    and (every step: Int {
      @frontier.label_at(step)
        == if is_step_of(square, step) { label } else { before.frontier.label_at(step) }
    })
    and every x: Int, y: Int {
      @labels.label_at(x, y)
        == if square.rect().holds(x, y) { label } else { before.labels.label_at(x, y) }
    }
}

// No other part of the frontier has the same steps as the square.
proof fn frontier_moves_on(before: Sweep, after: Sweep, square: Square, label: Size?) {
  claim if before.has_true_frontier()
      and before.has_come_to(square)
      and after.has_labeled(before, square, label) {
    after.has_true_frontier()
  }
}

spec fn has_all_land(labels: Labels, land: Land) -> Bool {
  neighbors_are_merged(labels) and every x: Int, y: Int {
    (labels.root_at(x, y) is not none) == land.has(x, y)
      and (labels.label_at(x, y) is not none) == land.has(x, y)
  }
}

proof fn labels_are_patches(labels: Labels, land: Land, found: [Extent]) {
  require has_all_land(labels, land), labels.are_listed_in(found, Square.whole(land.side))
  require every spot: Point { roots_are_joined(labels, land, spot) }
  claim are_patches_of(found, land)

  ground.count_same(
    Square.whole(land.side),
    (x, y) => labels.label_at(x, y) is not none,
    (x, y) => land.has(x, y),
  )
  prove every patch in found {
    is_patch_of(patch, land) and is_root_of(labels, land, patch.first)
  } by {
    root_is_patch(labels, land, patch)
  }

  prove every x: Int, y: Int {
    if land.has(x, y) { count_patches_with(found, land, x, y) == 1 }
  }
}

// The walks from the spot reach just the cells that have its root.
spec fn is_root_of(labels: Labels, land: Land, spot: Point) -> Bool {
  every x: Int, y: Int {
    land.search(spot).reaches(x, y) == (labels.root_at(x, y) == labels.root_at(spot.x, spot.y))
  }
}

proof fn root_is_patch(labels: Labels, land: Land, patch: Extent) {
  require has_all_land(labels, land), roots_are_joined(labels, land, patch.first)
  require labels.root_at(patch.first.x, patch.first.y) is some(root)
    and labels.measures(Square.whole(land.side), root, patch)
  claim is_patch_of(patch, land) and is_root_of(labels, land, patch.first)

  search = land.search(patch.first)
  own = labels.root_at(patch.first.x, patch.first.y)
  reach.spot_is_reached(search)
  prove every x: Int, y: Int, steps: reach.Steps {
    if search.reaches_in(steps.count, x, y) { labels.root_at(x, y) == own }
  } by {
    walk_keeps_root(labels, land, patch.first, steps.count, x, y)
  }

  prove is_root_of(labels, land, patch.first)
  same_cells_same_extent(
    patch,
    Square.whole(land.side),
    (x, y) => labels.root_at(x, y) == own,
    (x, y) => search.reaches(x, y),
  )
}

proof fn walk_keeps_root(labels: Labels, land: Land, spot: Point, steps: Int, x: Int, y: Int) {
  require has_all_land(labels, land), land.has(spot.x, spot.y)
  decreases steps
  claim if land.search(spot).reaches_in(steps, x, y) {
    labels.root_at(x, y) == labels.root_at(spot.x, spot.y)
  }

  if steps > 0 and land.search(spot).matches(x, y) {
    walk_keeps_root(labels, land, spot, steps - 1, x - 1, y)
    walk_keeps_root(labels, land, spot, steps - 1, x + 1, y)
    walk_keeps_root(labels, land, spot, steps - 1, x, y - 1)
    walk_keeps_root(labels, land, spot, steps - 1, x, y + 1)
  }
}
