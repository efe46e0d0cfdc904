// Totals the covers in a rectangle. It only reads the pages that the rectangle's border cuts.
import ./cover { Areas }
import ./grid { Rect, Square }
import ./pages
import ./tree { Quad, Tree }

pub spec fn cells_in_both(a: Rect, b: Rect) -> Int {
  max(min(a.right, b.right) - max(a.left, b.left), 0)
    * max(min(a.bottom, b.bottom) - max(a.top, b.top), 0)
}

// The areas of the part of `rect` that's in `square`, for which `node` stands.
pub fn areas_in(node: Tree, square: Square, rect: Rect) -> Areas {
  proved require node.fits(square.side)
  claim if succeeds { result.total() == cells_in_both(square.rect(), rect) }

  common = square.rect().overlap(rect) else return Areas {}
  match node {
    :leaf(cover) => Areas.only(cover, common.cells())
    :split(quad) => areas_in_quad(quad.value, square, rect)
    :link(link) if rect.encloses(square.rect()) => link.areas
    :link(link) => areas_in_quad(pages.load(link.value), square, rect)
  }
}

fn areas_in_quad(quad: Quad, square: Square, rect: Rect) -> Areas {
  proved require quad.side == square.side
  claim if succeeds { result.total() == cells_in_both(square.rect(), rect) }

  northwest = areas_in(quad.quarters[0], square.quarter(0), rect)
  northeast = areas_in(quad.quarters[1], square.quarter(1), rect)
  southwest = areas_in(quad.quarters[2], square.quarter(2), rect)
  southeast = areas_in(quad.quarters[3], square.quarter(3), rect)
  northwest.plus(northeast).plus(southwest.plus(southeast))
}
