// Finds every patch of a cover in one sweep over the tree, which reads no page twice.
//
// The order of the quarters puts each leaf after all that's north and west of it. So a leaf only
// has to join the patches on those two sides, and the leaves on its other sides will join it in
// turn.
part proofs/census

import ./cover { Cover }
import ./frontier { Frontier }
import ./grid { Point, Rect, Side, Square }
import ./ground { cover_at, is_whole, pages_agree_with }
import ./labels { Extent, Labels, same_cells_same_extent }
import ./pages
import ./reach { Land }
import ./tree { Quad, Tree }

type Sweep {
  cover: Cover,
  frontier: Frontier = Frontier.new(),
  labels: Labels = Labels.new(),
  passed: ProofOnly<List<Rect>> = proof_only([]),
}

// Whether these are the land's patches.
pub spec fn are_patches_of(found: [Extent], land: Land) -> Bool {
  found.sum(patch => patch.cells) == land.cells_in(Square.whole(land.side))
    and (every patch in found { is_patch_of(patch, land) })
    and every x: Int, y: Int {
      if land.has(x, y) { count_patches_with(found, land, x, y) == 1 }
    }
}

// It describes the cells that a walk from its first cell reaches, which is what `patch` counts.
pub spec fn is_patch_of(patch: Extent, land: Land) -> Bool {
  search = land.search(patch.first)
  land.has(patch.first.x, patch.first.y)
    and patch.cells == search.patch_cells()
    and patch.measures(Square.whole(land.side), (x, y) => search.reaches(x, y))
}

pub spec fn count_patches_with(found: [Extent], land: Land, x: Int, y: Int) -> Int {
  found.count(patch => land.search(patch.first).reaches(x, y))
}

// The largest comes first, and ties go by first cell: north first, then west.
pub spec fn are_in_order(found: [Extent]) -> Bool {
  every later in 0..found.size {
    every earlier in 0..later {
      (a, b) = (found[earlier], found[later])
      a.cells > b.cells
        or (a.cells == b.cells
          and (a.first.y < b.first.y or (a.first.y == b.first.y and a.first.x <= b.first.x)))
    }
  }
}

// In this square, the land is just where the node has the cover.
pub spec fn is_tree_of(land: Land, node: Tree, square: Square, cover: Cover) -> Bool {
  is_whole(land.shelf, node, square.side)
    and Square.whole(land.side).rect().encloses(square.rect())
    and every x: Int, y: Int {
      if square.rect().has(x, y) {
        land.has(x, y) == (cover_at(land.shelf, node, square, x, y) == cover)
      }
    }
}

pub fn patches(root: Tree, side: Side, cover: Cover) -> List<Extent> {
  claim if succeeds { are_in_order(result) }
  claim every land: Land {
    if succeeds
        and pages_agree_with(land.shelf)
        and land.side == side
        and is_tree_of(land, root, Square.whole(land.side), cover) {
      are_patches_of(result, land)
    }
  }

  var sweep = Sweep { cover }
  spec fresh = sweep
  sweep.visit(root, Square.whole(side))
  var found = sweep.labels.extents()
  prove every land: Land {
    if pages_agree_with(land.shelf)
        and land.side == side
        and is_tree_of(land, root, Square.whole(land.side), cover) {
      are_patches_of(found, land)
    }
  } by {
    prove every spot: Point { fresh.is_ready(land, spot, Square.whole(land.side)) }
    prove every spot: Point { sweep.has_passed(fresh, land, spot, Square.whole(land.side)) }
    prove sweep.has_passed(fresh, land, Point { x: 0, y: 0 }, Square.whole(land.side))
    labels_are_patches(sweep.labels, land, found)
  }

  found.sort_by(patch => (-patch.cells, patch.first.y, patch.first.x))
  found
}

fn Sweep.visit(edit self, node: Tree, square: Square) {
  claim @cover == old @cover
  claim every land: Land, spot: Point {
    if succeeds
        and pages_agree_with(land.shelf)
        and (old self).is_ready(land, spot, square)
        and is_tree_of(land, node, square, @cover) {
      @has_passed(old self, land, spot, square)
    }
  }

  prove every land: Land, x: Int, y: Int {
    if is_tree_of(land, node, square, @cover)
        and node.plainly_lacks(@cover)
        and square.rect().has(x, y) {
      not land.has(x, y)
    }
  } by {
    ground.no_area_means_no_cell(land.shelf, node, square, @cover, x, y)
  }

  // The proof takes far longer without this.
  prove every land: Land {
    if is_tree_of(land, node, square, @cover) and ground.quad_of(land.shelf, node) is some(quad) {
      is_quad_of(land, quad, square, @cover)
    }
  } by {
    quarters_are_trees(land, node, square, @cover)
  }

  if node.plainly_lacks(@cover) { return @skip(square) }
  match node {
    :leaf(_) => @fill(square)
    :split(quad) => @visit_quad(quad.value, square)
    :link(link) => @visit_quad(pages.load(link.value), square)
  }
}

fn Sweep.visit_quad(edit self, quad: Quad, square: Square) {
  claim @cover == old @cover
  claim every land: Land, spot: Point {
    if succeeds
        and pages_agree_with(land.shelf)
        and (old self).is_ready(land, spot, square)
        and is_quad_of(land, quad, square, @cover) {
      @has_passed(old self, land, spot, square)
    }
  }

  for at, node in quad.quarters {
    invariant @cover == old @cover
    invariant every land: Land, spot: Point {
      if pages_agree_with(land.shelf)
          and (old self).is_ready(land, spot, square)
          and is_quad_of(land, quad, square, @cover) {
        @is_sound(land, spot) and @has_quarters(old self, square, at)
      }
    }

    prove every land: Land, spot: Point {
      if pages_agree_with(land.shelf)
          and (old self).is_ready(land, spot, square)
          and is_quad_of(land, quad, square, @cover) {
        @is_ready(land, spot, square.quarter(at))
      }
    }

    @visit(node, square.quarter(at))
  }
}

// Passes a square that has none of the cover.
fn Sweep.skip(edit self, square: Square) {
  claim every land: Land, spot: Point {
    if (old self).is_ready(land, spot, square) and is_all(land, square, false) {
      @has_passed(old self, land, spot, square)
    }
  }

  @frontier.move_to(square)
  while @frontier.take_label() is not none {
    invariant if (old @frontier).is_sound() { @is_taking(old self, square) }
  }

  @passed = proof_only(@passed + [square.rect()])
  proof frontier_moves_on(old self, self, square, none)
}

// Passes a leaf that has the cover.
fn Sweep.fill(edit self, leaf: Square) {
  claim every land: Land, spot: Point {
    if (old self).is_ready(land, spot, leaf) and is_all(land, leaf, true) {
      @has_passed(old self, land, spot, leaf)
    }
  }

  prove every land: Land, spot: Point {
    if @is_ready(land, spot, leaf) and is_all(land, leaf, true) { @has_neighbors(land, spot, leaf) }
  } by {
    neighbors_are_joined(self, land, spot, leaf)
  }

  @frontier.move_to(leaf)
  touched = @frontier.take_label()
  label = touched else @labels.start(leaf.rect())
  if touched is not none { @labels.grow(label, leaf.rect()) }
  prove every land: Land, spot: Point {
    if (old self).is_ready(land, spot, leaf) and is_all(land, leaf, true) {
      @is_filling(old self, land, spot, leaf, label)
    }
  } by {
    filling_starts(old self, self, land, spot, leaf, label, touched)
  }

  loop {
    invariant every land: Land, spot: Point {
      if (old self).is_ready(land, spot, leaf) and is_all(land, leaf, true) {
        @is_filling(old self, land, spot, leaf, label)
      }
    }

    spec earlier = self
    other = @frontier.take_label() else break
    @labels.merge(label, other)
    prove every land: Land, spot: Point {
      if (old self).is_ready(land, spot, leaf) and is_all(land, leaf, true) {
        @is_filling(old self, land, spot, leaf, label)
      }
    } by {
      filling_goes_on(old self, earlier, self, land, spot, leaf, label, other)
    }
  }

  prove every land: Land, spot: Point {
    if (old self).is_ready(land, spot, leaf) and is_all(land, leaf, true) {
      neighbors_are_merged(@labels)
    }
  } by {
    filling_ends(old self, self, land, spot, leaf, label)
  }

  @frontier.put_label(label)
  @passed = proof_only(@passed + [leaf.rect()])
  proof frontier_moves_on(old self, self, leaf, label)
  prove every land: Land, spot: Point {
    if (old self).is_ready(land, spot, leaf) and is_all(land, leaf, true) {
      @has_labeled(old self, leaf, label)
    }
  }
}
