// How a count of cells follows the shape of the tree.
part of ground

pub spec fn count_in_quarters(
  shelf: Shelf,
  quad: Quad,
  square: Square,
  rect: Rect,
  cover: Cover,
) -> Int {
  if square.side == 1 { return 0 }
  count_cells(shelf, quad.quarters[0], square.quarter(0), rect, cover)
    + count_cells(shelf, quad.quarters[1], square.quarter(1), rect, cover)
    + count_cells(shelf, quad.quarters[2], square.quarter(2), rect, cover)
    + count_cells(shelf, quad.quarters[3], square.quarter(3), rect, cover)
}

// One fact for each way in which a query can answer for a square.
pub spec fn count_follows_tree(
  shelf: Shelf,
  node: Tree,
  square: Square,
  rect: Rect,
  cover: Cover,
) -> Bool {
  cells = count_cells(shelf, node, square, rect, cover)
  (if square.rect().overlap(rect) is none { cells == 0 })
    and (if node is :leaf(own) {
      cells == if own == cover { cells_in_both(square.rect(), rect) } else { 0 }
    })
    and (if square.side > 1 and quad_of(shelf, node) is some(quad) {
      cells == count_in_quarters(shelf, quad, square, rect, cover)
    })
    and (if is_whole(shelf, node, square.side) and rect.encloses(square.rect()) {
      cells == node.area_of(square.side, cover)
    })
}

pub proof fn count_by_cases(shelf: Shelf, node: Tree, square: Square, rect: Rect, cover: Cover) {
  claim count_follows_tree(shelf, node, square, rect, cover)

  if square.rect().overlap(rect) is none { count_outside(shelf, node, square, rect, cover) }
  if node is :leaf(own) { count_in_leaf(shelf, own, square, rect, cover) }
  if square.side > 1 and quad_of(shelf, node) is some(quad) {
    count_by_quarters(shelf, node, quad, square, rect, cover)
  }

  if is_whole(shelf, node, square.side) and rect.encloses(square.rect()) {
    count_in_whole(shelf, node, square, rect, cover)
  }
}

proof fn count_outside(shelf: Shelf, node: Tree, square: Square, rect: Rect, cover: Cover) {
  require square.rect().overlap(rect) is none
  claim count_cells(shelf, node, square, rect, cover) == 0

  prove every y in square.y..square.y + square.side {
    count_in_row(shelf, node, square, rect, cover, y) == 0
  }
}

proof fn count_in_leaf(shelf: Shelf, own: Cover, square: Square, rect: Rect, cover: Cover) {
  claim count_cells(shelf, :leaf(own), square, rect, cover)
    == if own == cover { cells_in_both(square.rect(), rect) } else { 0 }

  width = if own == cover {
    max(min(square.x + square.side, rect.right) - max(square.x, rect.left), 0)
  } else {
    0
  }

  count_between(square.x, square.x + square.side, rect.left, rect.right)
  prove every y in square.y..square.y + square.side {
    count_in_row(shelf, :leaf(own), square, rect, cover, y)
      == if rect.top <= y < rect.bottom { width } else { 0 }
  }

  sum_between(square.y, square.y + square.side, rect.top, rect.bottom, width)
}

pub proof fn count_between(from: Int, to: Int, low: Int, high: Int) {
  claim range_list(from, to).count(at => low <= at < high) == max(min(to, high) - max(from, low), 0)
}

pub proof fn sum_between(from: Int, to: Int, low: Int, high: Int, each_one: Int) {
  claim range_list(from, to).sum(at => if low <= at < high { each_one } else { 0 })
    == each_one * max(min(to, high) - max(from, low), 0)
}

proof fn count_by_quarters(
  shelf: Shelf,
  node: Tree,
  quad: Quad,
  square: Square,
  rect: Rect,
  cover: Cover,
) {
  require quad_of(shelf, node) == quad, square.side > 1
  claim count_cells(shelf, node, square, rect, cover)
    == count_in_quarters(shelf, quad, square, rect, cover)

  split_half(shelf, node, quad, square, rect, cover, 0)
  split_half(shelf, node, quad, square, rect, cover, 2)
}

// The northern or the southern half of the square, whose quarters are `west` and `west + 1`.
proof fn split_half(
  shelf: Shelf,
  node: Tree,
  quad: Quad,
  square: Square,
  rect: Rect,
  cover: Cover,
  west: Int,
) {
  require quad_of(shelf, node) == quad, square.side > 1, west == 0 or west == 2

  spec top = square.quarter(west).y
  spec bottom = top + square.side / 2
  claim range_list(top, bottom).sum(y => count_in_row(shelf, node, square, rect, cover, y))
    == count_cells(shelf, quad.quarters[west], square.quarter(west), rect, cover)
      + count_cells(shelf, quad.quarters[west + 1], square.quarter(west + 1), rect, cover)

  (west_node, west_square) = (quad.quarters[west], square.quarter(west))
  (east_node, east_square) = (quad.quarters[west + 1], square.quarter(west + 1))
  prove every y in top..bottom {
    count_in_row(shelf, node, square, rect, cover, y)
      == count_in_row(shelf, west_node, west_square, rect, cover, y)
        + count_in_row(shelf, east_node, east_square, rect, cover, y)
  } by {
    split_row(shelf, node, quad, square, rect, cover, west, y)
  }
}

proof fn split_row(
  shelf: Shelf,
  node: Tree,
  quad: Quad,
  square: Square,
  rect: Rect,
  cover: Cover,
  west: Int,
  y: Int,
) {
  require quad_of(shelf, node) == quad, square.side > 1, west == quarter_with(square, square.x, y)
  claim count_in_row(shelf, node, square, rect, cover, y)
    == count_in_row(shelf, quad.quarters[west], square.quarter(west), rect, cover, y)
      + count_in_row(shelf, quad.quarters[west + 1], square.quarter(west + 1), rect, cover, y)

  (west_node, west_square) = (quad.quarters[west], square.quarter(west))
  (east_node, east_square) = (quad.quarters[west + 1], square.quarter(west + 1))
  count_in_two(
    square.x,
    square.x + square.side / 2,
    square.x + square.side,
    x => is_counted(shelf, node, square, rect, cover, x, y),
    x => is_counted(shelf, west_node, west_square, rect, cover, x, y),
    x => is_counted(shelf, east_node, east_square, rect, cover, x, y),
  )
}

proof fn count_in_two(
  from: Int,
  middle: Int,
  to: Int,
  all: fn(Int) -> Bool,
  first: fn(Int) -> Bool,
  second: fn(Int) -> Bool,
) {
  require from <= middle <= to
  require every at in from..middle { all(at) == first(at) }
  require every at in middle..to { all(at) == second(at) }
  claim range_list(from, to).count(all)
    == range_list(from, middle).count(first) + range_list(middle, to).count(second)
}

// The areas that a tree records are those of its cells.
pub proof fn count_in_whole(shelf: Shelf, node: Tree, square: Square, rect: Rect, cover: Cover) {
  require is_whole(shelf, node, square.side), rect.encloses(square.rect())
  decreases square.side
  claim count_cells(shelf, node, square, rect, cover) == node.area_of(square.side, cover)

  if node is :leaf(own) {
    count_in_leaf(shelf, own, square, rect, cover)
  } else if quad_of(shelf, node) is some(quad) {
    count_by_quarters(shelf, node, quad, square, rect, cover)
    count_in_whole(shelf, quad.quarters[0], square.quarter(0), rect, cover)
    count_in_whole(shelf, quad.quarters[1], square.quarter(1), rect, cover)
    count_in_whole(shelf, quad.quarters[2], square.quarter(2), rect, cover)
    count_in_whole(shelf, quad.quarters[3], square.quarter(3), rect, cover)
  }
}

// A square in which the tree records no area for a cover has no cell with it.
pub proof fn no_area_means_no_cell(
  shelf: Shelf,
  node: Tree,
  square: Square,
  cover: Cover,
  x: Int,
  y: Int,
) {
  require is_whole(shelf, node, square.side)
  decreases square.side
  claim node.area_of(square.side, cover) >= Int(cover_at(shelf, node, square, x, y) == cover)

  if quad_of(shelf, node) is some(quad) {
    no_area_means_no_cell(shelf, quad.quarters[0], square.quarter(0), cover, x, y)
    no_area_means_no_cell(shelf, quad.quarters[1], square.quarter(1), cover, x, y)
    no_area_means_no_cell(shelf, quad.quarters[2], square.quarter(2), cover, x, y)
    no_area_means_no_cell(shelf, quad.quarters[3], square.quarter(3), cover, x, y)
  }
}

// A rectangle of one cell has no area with any other cover than that cell's.
pub proof fn count_in_cell(shelf: Shelf, node: Tree, square: Square, cell: Rect, cover: Cover) {
  require cell.right == cell.left + 1, cell.bottom == cell.top + 1
  require cover_at(shelf, node, square, cell.left, cell.top) != cover
  claim count_cells(shelf, node, square, cell, cover) == 0

  prove every y in square.y..square.y + square.side {
    count_in_row(shelf, node, square, cell, cover, y) == 0
  }
}

pub proof fn overlap_by_quarters(square: Square, rect: Rect) {
  require square.side > 1
  claim cells_in_both(square.rect(), rect)
    == cells_in_both(square.quarter(0).rect(), rect)
      + cells_in_both(square.quarter(1).rect(), rect)
      + cells_in_both(square.quarter(2).rect(), rect)
      + cells_in_both(square.quarter(3).rect(), rect)

  // The overlap's width and its height each split in two.
  (first, last) = (square.quarter(0).rect(), square.quarter(3).rect())
  prove columns_in_both(square.rect(), rect)
    == columns_in_both(first, rect) + columns_in_both(last, rect)
  prove rows_in_both(square.rect(), rect) == rows_in_both(first, rect) + rows_in_both(last, rect)
}
