// Totals the covers in a rectangle or a parcel. It only reads the pages that its border cuts.
part proofs/survey

import ./cover { Areas, Cover }
import ./grid { Rect, Side, Square }
import ./ground { Shelf, cells_in_both, count_cells, cover_at, is_whole, pages_agree_with }
import ./pages
import ./polygon { Outline, Polygon, is_inside }
import ./reach { Land }
import ./tree { Quad, Quarters, Tree, quarters_fit }

// The areas of the part of `rect` that's in `square`, for which `node` stands.
pub fn areas_in(node: Tree, square: Square, rect: Rect) -> Areas {
  proved require node.fits(square.side)
  claim if succeeds { result.total() == cells_in_both(square.rect(), rect) }
  claim every shelf: Shelf, cover: Cover {
    if succeeds and pages_agree_with(shelf) and is_whole(shelf, node, square.side) {
      result.of(cover) == count_cells(shelf, node, square, rect, cover)
    }
  }

  prove every shelf: Shelf, cover: Cover {
    ground.count_follows_tree(shelf, node, square, rect, cover)
  } by {
    ground.count_by_cases(shelf, node, square, rect, cover)
  }

  common = square.rect().overlap(rect) else return Areas {}
  match node {
    :leaf(cover) => Areas.only(cover, common.cells())
    :split(quad) => areas_in_quad(quad.value, square, rect)
    :link(link) if rect.encloses(square.rect()) => link.areas
    :link(link) => areas_in_quad(pages.load(link.value), square, rect)
  }
}

fn areas_in_quad(quad: Quad, square: Square, rect: Rect) -> Areas {
  proved require quad.side == square.side
  claim if succeeds { result.total() == cells_in_both(square.rect(), rect) }
  claim every shelf: Shelf, cover: Cover {
    if succeeds
        and pages_agree_with(shelf)
        and every at in 0..4 { is_whole(shelf, quad.quarters[at], square.side / 2) } {
      result.of(cover) == ground.count_in_quarters(shelf, quad, square, rect, cover)
    }
  }

  proof ground.overlap_by_quarters(square, rect)  // The prover only sometimes finds this itself.
  northwest = areas_in(quad.quarters[0], square.quarter(0), rect)
  northeast = areas_in(quad.quarters[1], square.quarter(1), rect)
  southwest = areas_in(quad.quarters[2], square.quarter(2), rect)
  southeast = areas_in(quad.quarters[3], square.quarter(3), rect)
  northwest.plus(northeast).plus(southwest.plus(southeast))
}

pub spec fn cells_inside(parcel: Polygon, square: Square) -> Int {
  ground.count_where(square, (x, y) => is_inside(parcel, x, y))
}

// The areas of the parcel's cells.
pub fn areas_within(root: Tree, side: Side, parcel: Polygon) -> Areas {
  proved require root.fits(side)
  claim if succeeds { result.total() == cells_inside(parcel, Square.whole(side)) }

  claim every shelf: Shelf, cover: Cover {
    if succeeds and pages_agree_with(shelf) and is_whole(shelf, root, side) {
      land = Land { shelf, root, side, cover, parcel }
      result.of(cover) == land.cells_in(Square.whole(land.side))
    }
  }

  outlined_areas(root, Outline.of(parcel, Square.whole(side)))
}

// The areas of the cells that the outline takes from its square, for which `node` stands.
fn outlined_areas(node: Tree, outline: Outline) -> Areas {
  proved require node.fits(outline.square.side)
  claim every parcel: Polygon {
    if succeeds and is_outline_of(parcel, outline) {
      result.total() == cells_inside(parcel, outline.square)
    }
  }

  claim every land: Land {
    if succeeds
        and pages_agree_with(land.shelf)
        and is_part_of(land, node, outline, outline.square) {
      result.of(land.cover) == land.cells_in(outline.square)
    }
  }

  proof settled_counts(node, outline)
  match outline.coverage() {
    :outside => Areas {}
    :inside => node.areas(outline.square.side)
    :partly => match node {
      :leaf(cover) => outlined_in_quarters(tree.all_of(cover), outline)
      :split(quad) => outlined_in_quarters(quad.quarters, outline)
      :link(link) => outlined_in_quarters(pages.load(link.value).quarters, outline)
    }
  }
}

fn outlined_in_quarters(quarters: Quarters, outline: Outline) -> Areas {
  require outline.square.side > 1
  proved require quarters_fit(quarters, outline.square)
  claim every parcel: Polygon {
    if succeeds and is_outline_of(parcel, outline) {
      result.total() == cells_inside(parcel, outline.square)
    }
  }

  claim every land: Land {
    if succeeds and pages_agree_with(land.shelf) and every at in 0..4 {
      is_part_of(land, quarters[at], outline, outline.square.quarter(at))
    } {
      result.of(land.cover) == land.cells_in(outline.square)
    }
  }

  square = outline.square
  proof counts_go_by_quarters(square)
  northwest = outlined_areas(quarters[0], outline.within(square.quarter(0)))
  northeast = outlined_areas(quarters[1], outline.within(square.quarter(1)))
  southwest = outlined_areas(quarters[2], outline.within(square.quarter(2)))
  southeast = outlined_areas(quarters[3], outline.within(square.quarter(3)))
  northwest.plus(northeast).plus(southwest.plus(southeast))
}
