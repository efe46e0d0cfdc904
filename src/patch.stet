// Measures a connected patch by flooding it a leaf at a time, however many cells each leaf has.
//
// A leaf that's reached sends out a strip of cells along each of its sides. A strip rises only as
// far as the smallest square that holds it, and then goes down to the leaves that it touches. So
// the flood finishes what it can of one square before it moves on, and seldom needs a page again.
import ./cover { Cover }
import ./grid { Point, Rect, Side, Square }
import ./marks { Marks, root_mark }
import ./survey
import ./tree { Quad, Tree }

// How much of the tree stays in memory, by its size on disk. Decoded, it's about 40 times as large.
const usual_cache_bytes = 1 << 20

pub data Patch { cover: Cover, cells: Int }

type Flood {
  cover: Cover,
  map_side: Side,
  cells: Int = 0,
  strips: List<Rect> = [],  // those that haven't gone down yet
  marks: Marks,
}

// The patch that has the cell `spot`. `root` is a leaf or a Link.
pub fn around(root: Tree, side: Side, spot: Point, cache_bytes: Size = usual_cache_bytes) -> Patch {
  require spot.x < side and spot.y < side
  proved require root.fits(side)

  whole = Square { x: 0, y: 0, side }
  cell = Rect { left: spot.x, top: spot.y, right: spot.x + 1, bottom: spot.y + 1 }
  areas = survey.areas_in(root, whole, cell)
  cover = Cover.all.first_where(cover => areas.of(cover) == 1) else panic("a cell has a cover")

  var flood = Flood { cover, map_side: side, marks: Marks.new(root, whole, cache_bytes) }
  flood.enter(root, whole, cell, own_mark: root_mark, body_mark: root_mark + 1)
  Patch { cover, cells: flood.cells }
}

// Floods all that the strip leads to within the square, and leaves the strips that lead out of it.
// `own_mark` is the position of the node's own code, and `body_mark` that of its first quarter's.
fn Flood.enter(
  edit self,
  node: Tree,
  square: Square,
  strip: Rect,
  own_mark: Size,
  body_mark: Size,
) {
  match node {
    :leaf(cover) => if cover == @cover and @marks.reach(own_mark, square) { @fill(square.rect()) }
    :split(quad) => @enter_quad(quad.value, square, strip, body_mark)
    :link(link) => if link.areas.of(@cover) > 0 {
      (quad, first_mark) = @marks.open(own_mark, link.value, square)
      @enter_quad(quad.value, square, strip, first_mark)
    }
  }
}

fn Flood.enter_quad(edit self, quad: Quad, square: Square, strip: Rect, first_mark: Size) {
  var next = @strips.size
  @send_down(quad, square, strip, first_mark)
  while next < @strips.size {
    if square.rect().encloses(@strips[next]) {
      inner = @strips.swap_remove(next)
      @send_down(quad, square, inner, first_mark)
    } else {
      next += 1
    }
  }
}

fn Flood.send_down(edit self, quad: Quad, square: Square, strip: Rect, first_mark: Size) {
  var body_mark = first_mark + 4
  for at, node in quad.quarters {
    part = square.quarter(at)
    if part.rect().overlap(strip) is not none {
      @enter(node, part, strip, first_mark + at, body_mark)
    }

    body_mark += 2 * node.bytes()
  }
}

fn Flood.fill(edit self, leaf: Rect) {
  @cells += leaf.cells()
  if leaf.left > 0 {
    @strips.push(Rect { ..leaf, left: leaf.left - 1, right: leaf.left })
  }

  if leaf.top > 0 {
    @strips.push(Rect { ..leaf, top: leaf.top - 1, bottom: leaf.top })
  }

  if leaf.right < @map_side {
    @strips.push(Rect { ..leaf, left: leaf.right, right: leaf.right + 1 })
  }

  if leaf.bottom < @map_side {
    @strips.push(Rect { ..leaf, top: leaf.bottom, bottom: leaf.bottom + 1 })
  }
}
