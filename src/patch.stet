// Measures a connected patch by flooding it a leaf at a time, however many cells each leaf has.
//
// A leaf that's reached sends out a strip of cells along each of its sides. A strip rises only as
// far as the smallest square that holds it, and then goes down to the leaves that it touches. So
// the flood finishes what it can of one square before it moves on, and seldom needs a page again.
part proofs/patch

import ./cover { Cover }
import ./grid { Point, Rect, Side, Square }
import ./ground { Shelf, cover_at, is_whole, pages_agree_with }
import ./marks { Marks, has_marks, is_in_any, is_laid_out, root_mark }
import ./reach { Search, is_beside, leaf_is_reached, sides_are_reached }
import ./survey
import ./tree { Quad, Tree }

// How much of the tree stays in memory, by its size on disk. Decoded, it's about 40 times as large.
const usual_cache_bytes = 1 << 20

pub data Patch { cover: Cover, cells: Int }

type Flood {
  cover: Cover,
  map_side: Side,
  cells: Int = 0,
  strips: List<Rect> = [],  // those that haven't gone down yet
  marks: Marks,
}

// The size of the patch that has the cell `spot`, whose cover is `cover`.
pub fn cells_around(
  root: Tree,
  side: Side,
  spot: Point,
  cover: Cover,
  cache_bytes: Size = usual_cache_bytes,
) -> Int {
  require spot.x < side and spot.y < side
  proved require root.fits(side) and root is not :split(_)

  // The patch has just the cells that a walk within the spot's cover can reach.
  claim every shelf: Shelf {
    search = Search { shelf, root, side, spot }
    if succeeds and is_search_for(search, cover) { result == search.patch_cells() }
  }

  whole = Square.whole(side)
  cell = Rect.of_cell(spot)
  var flood = Flood { cover, map_side: side, marks: Marks.new(root, whole, cache_bytes) }
  prove every shelf: Shelf {
    search = Search { shelf, root, side, spot }
    if is_search_for(search, cover) {
      flood.can_take(search, cell) and has_node(search, root, whole)
    }
  } by {
    if is_search_for(Search { shelf, root, side, spot }, cover) {
      reach.spot_is_reached(Search { shelf, root, side, spot })
    }
  }

  flood.enter(root, whole, cell, own_mark: root_mark, body_mark: root_mark + 1)
  prove every shelf: Shelf {
    if is_search_for(Search { shelf, root, side, spot }, cover) {
      flood.cells == Search { shelf, root, side, spot }.patch_cells()
    }
  } by {
    search = Search { shelf, root, side, spot }
    prove flood.is_sound(search)
    prove flood.strips.is_empty()
    prove every x: Int, y: Int { not flood.lacks_strip(search, x, y) }
    patch_is_filled(search, flood.marks.leaves, flood.cells)
  }

  flood.cells
}

// The search is of the map that has been read, and its spot has this cover.
spec fn is_search_for(search: Search, cover: Cover) -> Bool {
  pages_agree_with(search.shelf)
    and is_whole(search.shelf, search.root, search.side)
    and search.cover_at(search.spot.x, search.spot.y) == cover
}

pub fn cover_of(root: Tree, whole: Square, cell: Rect) -> Cover {
  proved require root.fits(whole.side), cell.right == cell.left + 1, cell.bottom == cell.top + 1
  claim every shelf: Shelf {
    if succeeds and pages_agree_with(shelf) and is_whole(shelf, root, whole.side) {
      cover_at(shelf, root, whole, cell.left, cell.top) == result
    }
  }

  areas = survey.areas_in(root, whole, cell)
  found = Cover.all.first_where(cover => areas.of(cover) == 1) else panic("a cell has a cover")
  prove every shelf: Shelf {
    if cover_at(shelf, root, whole, cell.left, cell.top) != found {
      ground.count_cells(shelf, root, whole, cell, found) == 0
    }
  } by {
    ground.count_in_cell(shelf, root, whole, cell, found)
  }

  found
}

// Floods all that the strip leads to within the square, and leaves the strips that lead out of it.
// `own_mark` is the position of the node's own code, and `body_mark` that of its first quarter's.
fn Flood.enter(
  edit self,
  node: Tree,
  square: Square,
  strip: Rect,
  own_mark: Size,
  body_mark: Size,
) {
  proved require square.rect().overlap(strip) is not none
  claim if succeeds {
    @extends(old self) and lead_out(@strips, old @strips.size, square)
  }

  claim every search: Search {
    if succeeds
        and pages_agree_with(search.shelf)
        and (old self).can_take(search, strip)
        and has_node(search, node, square)
        and has_marks(old @marks.places, node, square, own_mark, body_mark) {
      @has_taken(old self, search, strip, square)
    }
  }

  prove every search: Search {
    if has_node(search, node, square) and ground.quad_of(search.shelf, node) is some(quad) {
      has_quad(search, quad, square)
    }
  } by {
    quarters_are_nodes(search, node, square)
  }

  prove every search: Search, x: Int, y: Int {
    if has_node(search, node, square)
        and square.rect().has(x, y)
        and search.cover_at(x, y) == @cover {
      node.area_of(square.side, @cover) > 0
    }
  } by {
    ground.no_area_means_no_cell(search.shelf, node, square, @cover, x, y)
  }

  match node {
    :leaf(cover) => if cover == @cover { @fill(square, strip, own_mark) }
    :split(quad) => @enter_quad(quad.value, square, strip, body_mark)
    :link(link) => if link.areas.of(@cover) > 0 {
      (quad, first_mark) = @marks.open(own_mark, link.value, square)
      @enter_quad(quad.value, square, strip, first_mark)
    }
  }
}

fn Flood.enter_quad(edit self, quad: Quad, square: Square, strip: Rect, first_mark: Size) {
  claim if succeeds {
    @extends(old self) and lead_out(@strips, old @strips.size, square)
  }

  claim every search: Search {
    if succeeds and (old self).can_go_down(search, quad, square, strip, first_mark) {
      @has_taken(old self, search, strip, square)
    }
  }

  var next = @strips.size
  @send_down(quad, square, strip, first_mark)
  while next < @strips.size {
    invariant @extends(old self) and old @strips.size <= next <= @strips.size

    // Each strip that's taken off the list is sent down, so no cell is left without one.
    invariant every search: Search {
      if (old self).can_go_down(search, quad, square, strip, first_mark) {
        @has_taken(old self, search, strip, square)
      }
    }

    if square.rect().encloses(@strips[next]) {
      inner = @take_strip(next)
      @send_down(quad, square, inner, first_mark)
    } else {
      next += 1
    }
  }
}

fn Flood.take_strip(edit self, at: Size) -> Rect {
  require at < @strips.size
  claim result == (old @strips)[at] and (old @strips)[..at].is_prefix_of(@strips)
  claim @marks.places == old @marks.places
  claim every search: Search {
    if (old self).is_sound(search) {
      @can_take(search, result) and every x: Int, y: Int {
        if @lacks_strip(search, x, y) { (old self).lacks_strip(search, x, y) or result.has(x, y) }
      }
    }
  }

  @strips.swap_remove(at)
}

fn Flood.send_down(edit self, quad: Quad, square: Square, strip: Rect, first_mark: Size) {
  claim if succeeds { @extends(old self) }
  claim every search: Search {
    if succeeds and (old self).can_go_down(search, quad, square, strip, first_mark) {
      @has_taken(old self, search, strip, square)
    }
  }

  var body_mark = first_mark + 4
  for at, node in quad.quarters {
    invariant @extends(old self) and body_mark == first_mark + marks.marks_before(quad, at)
    invariant every search: Search {
      if (old self).can_go_down(search, quad, square, strip, first_mark) {
        @is_sound(search) and every x: Int, y: Int {
          if @lacks_strip(search, x, y) {
            (old self).lacks_strip(search, x, y)
              and not (strip.has(x, y)
                and square.rect().has(x, y)
                and ground.quarter_with(square, x, y) < at)
          }
        }
      }
    }

    part = square.quarter(at)
    if part.rect().overlap(strip) is not none {
      prove if is_laid_out(old @marks.places, quad, square, first_mark) {
        has_marks(@marks.places, node, part, first_mark + at, body_mark)
      } by {
        marks.quarter_has_marks(@marks.places, quad, square, first_mark, at)
      }

      @enter(node, part, strip, first_mark + at, body_mark)
    }

    body_mark += 2 * node.bytes()
  }
}

// Counts a leaf that has the cover, unless that's been done.
fn Flood.fill(edit self, leaf: Square, strip: Rect, mark: Size) {
  proved require leaf.rect().overlap(strip) is not none
  claim @extends(old self) and lead_out(@strips, old @strips.size, leaf)
  claim every search: Search {
    if (old self).can_take(search, strip)
        and has_node(search, :leaf(old @cover), leaf)
        and has_marks(old @marks.places, :leaf(old @cover), leaf, mark, 0) {
      @has_taken(old self, search, strip, leaf)
    }
  }

  if not @marks.reach(mark, leaf) { return }
  @cells += leaf.rect().cells()
  push_sides(edit @strips, leaf.rect(), @map_side)
  prove every search: Search {
    if (old self).can_take(search, strip)
        and has_node(search, :leaf(@cover), leaf)
        and has_marks(old @marks.places, :leaf(@cover), leaf, mark, 0) {
      @has_taken(old self, search, strip, leaf)
    }
  } by {
    rect = leaf.rect()
    leaf_is_reached(search, rect, Point {
      x: max(rect.left, strip.left),
      y: max(rect.top, strip.top),
    })

    leaf_adds_its_cells(old @marks.leaves, rect, search.side)
    sides_are_reached(search, rect)
  }
}

// Adds a strip along each side of the leaf that isn't on the map's edge.
fn push_sides(edit strips: List<Rect>, leaf: Rect, map_side: Side) {
  proved require leaf.left < leaf.right, leaf.top < leaf.bottom
  claim (old strips).is_prefix_of(strips)
  claim every at in old strips.size..strips.size {
    not leaf.encloses(strips[at])
      and strips[at].right <= max(map_side, leaf.right)
      and strips[at].bottom <= max(map_side, leaf.bottom)
      and every x: Int, y: Int {
        if strips[at].has(x, y) { is_beside(leaf, x, y) }
      }
  }

  claim every x: Int, y: Int {
    if 0 <= x < map_side and 0 <= y < map_side and is_beside(leaf, x, y) { is_in_any(strips, x, y) }
  }

  if leaf.left > 0 {
    strips.push(Rect { ..leaf, left: leaf.left - 1, right: leaf.left })
  }

  if leaf.top > 0 {
    strips.push(Rect { ..leaf, top: leaf.top - 1, bottom: leaf.top })
  }

  if leaf.right < map_side {
    strips.push(Rect { ..leaf, left: leaf.right, right: leaf.right + 1 })
  }

  if leaf.bottom < map_side {
    strips.push(Rect { ..leaf, top: leaf.bottom, bottom: leaf.bottom + 1 })
  }
}
