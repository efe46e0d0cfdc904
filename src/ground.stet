// What a tree means, cell by cell. Nothing here runs: it's what the claims about painting and areas
// are stated in.
//
// A proof can't know what a disk holds. So those claims are about any Shelf that agrees with the
// pages that were loaded and saved, and hold as long as a page reads back as it was written.
import ./cover { Cover }
import ./grid { Square }
import ./pages
import ./tree { Link, Quad, Tree }

// The Quad that each Link stands for.
pub type Shelf = Map<Link, Quad>

pub spec fn pages_agree_with(shelf: Shelf) -> Bool {
  (every pages.load(link) returned quad { shelf.get(link) == quad })
    and (every pages.save(quad) returned link { shelf.get(link) == quad })
}

pub spec fn quad_of(shelf: Shelf, node: Tree) -> Quad? {
  match node {
    :leaf(_) => none
    :split(quad) => quad.value
    :link(link) => shelf.get(link.value)
  }
}

// The cover of a cell in the node's square, or none if its page isn't on the shelf.
pub spec fn cover_at(shelf: Shelf, node: Tree, square: Square, x: Int, y: Int) -> Cover? {
  decreases square.side

  if node is :leaf(cover) { return cover }
  quad = try quad_of(shelf, node)
  if square.side == 1 { return none }
  at = quarter_with(square, x, y)
  cover_at(shelf, quad.quarters[at], square.quarter(at), x, y)
}

pub spec fn quarter_with(square: Square, x: Int, y: Int) -> Int {
  claim 0 <= result < 4

  half = square.side / 2
  Int(x >= square.x + half) + 2 * Int(y >= square.y + half)
}
