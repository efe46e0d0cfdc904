// How a count of cells follows the shape of the tree.
part of ground

pub spec fn count_in_quarters(
  shelf: Shelf,
  quad: Quad,
  square: Square,
  rect: Rect,
  cover: Cover,
) -> Int {
  if square.side == 1 { return 0 }
  count_cells(shelf, quad.quarters[0], square.quarter(0), rect, cover)
    + count_cells(shelf, quad.quarters[1], square.quarter(1), rect, cover)
    + count_cells(shelf, quad.quarters[2], square.quarter(2), rect, cover)
    + count_cells(shelf, quad.quarters[3], square.quarter(3), rect, cover)
}

// One fact for each way in which a query can answer for a square.
pub spec fn count_follows_tree(
  shelf: Shelf,
  node: Tree,
  square: Square,
  rect: Rect,
  cover: Cover,
) -> Bool {
  cells = count_cells(shelf, node, square, rect, cover)
  (if square.rect().overlap(rect) is none { cells == 0 })
    and (if node is :leaf(own) {
      cells == if own == cover { cells_in_both(square.rect(), rect) } else { 0 }
    })
    and (if square.side > 1 and quad_of(shelf, node) is some(quad) {
      cells == count_in_quarters(shelf, quad, square, rect, cover)
    })
    and (if is_whole(shelf, node, square.side) and rect.encloses(square.rect()) {
      cells == node.area_of(square.side, cover)
    })
}

pub proof fn count_by_cases(shelf: Shelf, node: Tree, square: Square, rect: Rect, cover: Cover) {
  claim count_follows_tree(shelf, node, square, rect, cover)

  if square.rect().overlap(rect) is none { count_outside(shelf, node, square, rect, cover) }
  if node is :leaf(own) { count_in_leaf(shelf, own, square, rect, cover) }
  if square.side > 1 and quad_of(shelf, node) is some(quad) {
    count_by_quarters(shelf, node, quad, square, rect, cover)
  }

  if is_whole(shelf, node, square.side) and rect.encloses(square.rect()) {
    count_in_whole(shelf, node, square, rect, cover)
  }
}

proof fn count_outside(shelf: Shelf, node: Tree, square: Square, rect: Rect, cover: Cover) {
  require square.rect().overlap(rect) is none
  claim count_cells(shelf, node, square, rect, cover) == 0

  count_none(square, (x, y) => is_counted(shelf, node, square, rect, cover, x, y))
}

proof fn count_in_leaf(shelf: Shelf, own: Cover, square: Square, rect: Rect, cover: Cover) {
  claim count_cells(shelf, :leaf(own), square, rect, cover)
    == if own == cover { cells_in_both(square.rect(), rect) } else { 0 }

  if own == cover and square.rect().overlap(rect) is some(common) {
    prove common.cells() == cells_in_both(square.rect(), rect)
    count_rect(square, common, (x, y) => is_counted(shelf, :leaf(own), square, rect, cover, x, y))
  } else {
    count_none(square, (x, y) => is_counted(shelf, :leaf(own), square, rect, cover, x, y))
  }
}

proof fn count_by_quarters(
  shelf: Shelf,
  node: Tree,
  quad: Quad,
  square: Square,
  rect: Rect,
  cover: Cover,
) {
  require quad_of(shelf, node) == quad, square.side > 1
  claim count_cells(shelf, node, square, rect, cover)
    == count_in_quarters(shelf, quad, square, rect, cover)

  count_where_by_quarters(square, (x, y) => is_counted(shelf, node, square, rect, cover, x, y))
  prove every at in 0..4 {
    count_where(square.quarter(at), (x, y) => is_counted(shelf, node, square, rect, cover, x, y))
      == count_cells(shelf, quad.quarters[at], square.quarter(at), rect, cover)
  } by {
    inner = quad.quarters[at]
    part = square.quarter(at)
    count_same(
      part,
      (x, y) => is_counted(shelf, node, square, rect, cover, x, y),
      (x, y) => is_counted(shelf, inner, part, rect, cover, x, y),
    )
  }
}

// The areas that a tree records are those of its cells.
proof fn count_in_whole(shelf: Shelf, node: Tree, square: Square, rect: Rect, cover: Cover) {
  require is_whole(shelf, node, square.side), rect.encloses(square.rect())
  decreases square.side
  claim count_cells(shelf, node, square, rect, cover) == node.area_of(square.side, cover)

  if node is :leaf(own) {
    count_in_leaf(shelf, own, square, rect, cover)
  } else if quad_of(shelf, node) is some(quad) {
    count_by_quarters(shelf, node, quad, square, rect, cover)
    count_in_whole(shelf, quad.quarters[0], square.quarter(0), rect, cover)
    count_in_whole(shelf, quad.quarters[1], square.quarter(1), rect, cover)
    count_in_whole(shelf, quad.quarters[2], square.quarter(2), rect, cover)
    count_in_whole(shelf, quad.quarters[3], square.quarter(3), rect, cover)
  }
}

// The area that a tree records for a cover is the number of cells that have it.
pub proof fn count_cover(
  shelf: Shelf,
  node: Tree,
  square: Square,
  cover: Cover,
  has: fn(Int, Int) -> Bool,
) {
  require is_whole(shelf, node, square.side)
  require every x: Int, y: Int {
    if square.rect().has(x, y) { has(x, y) == (cover_at(shelf, node, square, x, y) == cover) }
  }

  claim count_where(square, has) == node.area_of(square.side, cover)

  count_in_whole(shelf, node, square, square.rect(), cover)
  count_same(square, has, (x, y) => is_counted(shelf, node, square, square.rect(), cover, x, y))
}

// A square in which the tree records no area for a cover has no cell with it.
pub proof fn no_area_means_no_cell(
  shelf: Shelf,
  node: Tree,
  square: Square,
  cover: Cover,
  x: Int,
  y: Int,
) {
  require is_whole(shelf, node, square.side)
  decreases square.side
  claim node.area_of(square.side, cover) >= Int(cover_at(shelf, node, square, x, y) == cover)

  if quad_of(shelf, node) is some(quad) {
    no_area_means_no_cell(shelf, quad.quarters[0], square.quarter(0), cover, x, y)
    no_area_means_no_cell(shelf, quad.quarters[1], square.quarter(1), cover, x, y)
    no_area_means_no_cell(shelf, quad.quarters[2], square.quarter(2), cover, x, y)
    no_area_means_no_cell(shelf, quad.quarters[3], square.quarter(3), cover, x, y)
  }
}

// A rectangle of one cell has no area with any other cover than that cell's.
pub proof fn count_in_cell(shelf: Shelf, node: Tree, square: Square, cell: Rect, cover: Cover) {
  require cell.right == cell.left + 1, cell.bottom == cell.top + 1
  require cover_at(shelf, node, square, cell.left, cell.top) != cover
  claim count_cells(shelf, node, square, cell, cover) == 0

  count_none(square, (x, y) => is_counted(shelf, node, square, cell, cover, x, y))
}

pub proof fn overlap_by_quarters(square: Square, rect: Rect) {
  require square.side > 1
  claim cells_in_both(square.rect(), rect)
    == cells_in_both(square.quarter(0).rect(), rect)
      + cells_in_both(square.quarter(1).rect(), rect)
      + cells_in_both(square.quarter(2).rect(), rect)
      + cells_in_both(square.quarter(3).rect(), rect)

  // The overlap's width and its height each split in two.
  (first, last) = (square.quarter(0).rect(), square.quarter(3).rect())
  prove columns_in_both(square.rect(), rect)
    == columns_in_both(first, rect) + columns_in_both(last, rect)
  prove rows_in_both(square.rect(), rect) == rows_in_both(first, rect) + rows_in_both(last, rect)
}
