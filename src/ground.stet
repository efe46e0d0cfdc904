// What a tree means, cell by cell. Nothing here runs: it's what the claims about painting and areas
// are stated in.
//
// A proof can't know what a disk holds. So those claims are about any Shelf that agrees with the
// pages that were loaded and saved, and hold as long as a page reads back as it was written.
part proofs/cells, proofs/counting

import ./cover { Cover }
import ./grid { Rect, Square }
import ./pages
import ./tree { Link, Quad, Tree }

// The Quad that each Link stands for.
pub type Shelf = Map<Link, Quad>

pub spec fn pages_agree_with(shelf: Shelf) -> Bool {
  (every pages.load(link) returned quad { shelf.get(link) == quad })
    and (every pages.save(quad) returned link { shelf.get(link) == quad })
}

pub spec fn quad_of(shelf: Shelf, node: Tree) -> Quad? {
  match node {
    :leaf(_) => none
    :split(quad) => quad.value
    :link(link) => shelf.get(link.value)
  }
}

// The cover of a cell in the node's square, or none if its page isn't on the shelf.
pub spec fn cover_at(shelf: Shelf, node: Tree, square: Square, x: Int, y: Int) -> Cover? {
  decreases square.side

  if node is :leaf(cover) { return cover }
  quad = try quad_of(shelf, node)
  if square.side == 1 { return none }
  at = quarter_with(square, x, y)
  cover_at(shelf, quad.quarters[at], square.quarter(at), x, y)
}

pub spec fn quarter_with(square: Square, x: Int, y: Int) -> Int {
  claim 0 <= result < 4

  half = square.side / 2
  Int(x >= square.x + half) + 2 * Int(y >= square.y + half)
}

// Every page below the node is on the shelf, with the areas that its Link records.
pub spec fn is_whole(shelf: Shelf, node: Tree, side: Int) -> Bool {
  decreases side

  if node is :leaf(_) { return true }
  quad = quad_of(shelf, node) else return false
  side > 1
    and quad.side == side
    and (every cover: Cover { node.area_of(side, cover) == quad.area_of(cover) })
    and (every at in 0..4 { is_whole(shelf, quad.quarters[at], side / 2) })
}

// Counts, one by one, the square's cells that pass a test. Every count of cells in a claim is one
// of these, and proofs/cells.stet has what's known about them all.
pub spec fn count_where(square: Square, has: fn(Int, Int) -> Bool) -> Int {
  range_list(square.y, square.y + square.side).sum(y => count_row_where(square, has, y))
}

spec fn count_row_where(square: Square, has: fn(Int, Int) -> Bool, y: Int) -> Int {
  range_list(square.x, square.x + square.side).count(x => has(x, y))
}

// The number of the square's cells that are in `rect` and have this cover.
pub spec fn count_cells(shelf: Shelf, node: Tree, square: Square, rect: Rect, cover: Cover) -> Int {
  count_where(square, (x, y) => is_counted(shelf, node, square, rect, cover, x, y))
}

spec fn is_counted(
  shelf: Shelf,
  node: Tree,
  square: Square,
  rect: Rect,
  cover: Cover,
  x: Int,
  y: Int,
) -> Bool {
  rect.left <= x < rect.right
    and rect.top <= y < rect.bottom
    and cover_at(shelf, node, square, x, y) == cover
}

pub spec fn cells_in_both(a: Rect, b: Rect) -> Int { columns_in_both(a, b) * rows_in_both(a, b) }

spec fn columns_in_both(a: Rect, b: Rect) -> Int {
  max(min(a.right, b.right) - max(a.left, b.left), 0)
}

spec fn rows_in_both(a: Rect, b: Rect) -> Int {
  max(min(a.bottom, b.bottom) - max(a.top, b.top), 0)
}
