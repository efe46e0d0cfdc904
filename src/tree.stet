// The part of the quadtree that's in memory. A subtree that's on another page appears as a Link.
import ./cover { Areas, Cover }
import ./grid { Quarter, Side, Square }

// What a Quad and a Link take on a page. A leaf is part of its Quad, and takes nothing more.
pub const quad_bytes = 2
pub const link_bytes = 40

// Where a page is, and what it has to contain. Keeping the checksum with the reference, and not on
// the page, also catches a page that's intact but out of date.
pub data PageRef { number: u32, checksum: u32 }

// A Quad that's on a page of its own. Its areas are kept here, so that a query that takes in the
// whole square needn't read that page.
pub data Link { page: PageRef, side: Side, areas: Areas } where is_mixture(areas, side)

// Whether these could be the areas of a square with more than one cover.
pub fn is_mixture(areas: Areas, side: Side) -> Bool {
  cells = side * side
  0 <= areas.meadow < cells
    and 0 <= areas.woodland < cells
    and 0 <= areas.wetland < cells
    and 0 <= areas.scrub < cells
    and areas.total() == cells
}

pub type Tree = leaf(Cover) | split(Box<Quad>) | link(Box<Link>)

pub type Quarters = [Tree; 4]

// A square that has been quartered. Only `join` makes one.
pub type Quad { pub readonly side: Side, pub readonly quarters: Quarters, pub readonly bytes: Int }
  claim @side > 1 and every quarter in 0..4 { @quarters[quarter].fits(@side / 2) }
  claim @bytes >= quad_bytes
  claim @bytes
    == quad_bytes
      + @quarters[0].bytes()
      + @quarters[1].bytes()
      + @quarters[2].bytes()
      + @quarters[3].bytes()

  // Four sibling squares with the same cover are always merged.
  claim not (@quarters[0] is :leaf(_)
    and every quarter in 1..4 { @quarters[quarter] == @quarters[0] })

// Whether the tree can stand for a square of this side.
pub spec fn Tree.fits(self, side: Int) -> Bool {
  match self {
    :leaf(_) => true
    :split(quad) => quad.side == side
    :link(link) => link.side == side
  }
}

pub spec fn quarters_fit(quarters: Quarters, square: Square) -> Bool {
  every at in 0..4 { quarters[at].fits(square.side / 2) }
}

// Makes one square from its quarters, and merges them if they're all the same cover.
pub fn join(side: Side, take quarters: Quarters) -> Tree {
  require side > 1
  proved require every quarter in 0..4 { quarters[quarter].fits(side / 2) }
  claim match result {
    :leaf(cover) => every quarter in 0..4 { (old quarters)[quarter] == :leaf(cover) }
    :split(quad) => quad.side == side and quad.quarters == old quarters
    :link(_) => false
  }

  if quarters is [:leaf(a), :leaf(b), :leaf(c), :leaf(d)] and a == b and a == c and a == d {
    return :leaf(a)
  }

  bytes = joined_bytes(quarters)
  :split(Box.of(Quad { side, quarters, bytes }))
}

// The quarters of a leaf.
pub fn all_of(cover: Cover) -> Quarters { [:leaf(cover), :leaf(cover), :leaf(cover), :leaf(cover)] }

pub fn Quad.into_quarters(take self) -> Quarters { take @quarters }

// The room that the tree takes on its page.
pub fn Tree.bytes(self) -> Int {
  match self {
    :leaf(_) => 0
    :split(quad) => quad.bytes
    :link(_) => link_bytes
  }
}

// Whether the node shows that its square has none of this cover, with no need to look inside it.
pub fn Tree.plainly_lacks(self, cover: Cover) -> Bool {
  match self {
    :leaf(own) => own != cover
    :split(_) => false
    :link(link) => link.areas.of(cover) == 0
  }
}

pub fn joined_bytes(quarters: Quarters) -> Int {
  quad_bytes + quarters[0].bytes() + quarters[1].bytes() + quarters[2].bytes() + quarters[3].bytes()
}

pub spec fn Tree.area_of(self, side: Int, cover: Cover) -> Int {
  match self {
    :leaf(own) => if own == cover { side * side } else { 0 }
    :split(quad) => quad.area_of(cover)
    :link(link) => link.areas.of(cover)
  }
}

pub spec fn Quad.area_of(self, cover: Cover) -> Int {
  half = @side / 2
  @quarters[0].area_of(half, cover)
    + @quarters[1].area_of(half, cover)
    + @quarters[2].area_of(half, cover)
    + @quarters[3].area_of(half, cover)
}

// The areas of the whole square. It doesn't read any page.
pub fn Tree.areas(self, side: Side) -> Areas {
  proved require @fits(side)
  claim every cover: Cover { result.of(cover) == @area_of(side, cover) }
  claim result.total() == side * side
  claim if self is not :leaf(_) { is_mixture(result, side) }

  match self {
    :leaf(cover) => Areas.only(cover, side * side)
    :split(quad) => quad.areas()
    :link(link) => link.areas
  }
}

pub fn Quad.areas(self) -> Areas {
  claim every cover: Cover { result.of(cover) == @area_of(cover) }

  // A square is quartered only if it holds more than one kind of cover, and its areas add up.
  claim is_mixture(result, @side)

  half = @side / 2
  north = @quarters[0].areas(half).plus(@quarters[1].areas(half))
  south = @quarters[2].areas(half).plus(@quarters[3].areas(half))
  north.plus(south)
}
