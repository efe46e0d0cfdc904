// What each step of painting guarantees to the next.
part of painting

spec fn is_rewritten(
  shelf: Shelf,
  before: Tree,
  after: Tree,
  square: Square,
  outline: Outline,
  cover: Cover,
  job: Job,
) -> Bool {
  match job {
    :paint => is_painted(shelf, before, after, square, outline, cover)
    :clip => is_clipped(shelf, before, after, square, outline, cover)
  }
}

spec fn is_painted(
  shelf: Shelf,
  before: Tree,
  after: Tree,
  square: Square,
  outline: Outline,
  cover: Cover,
) -> Bool {
  (if is_whole(shelf, before, square.side) { is_whole(shelf, after, square.side) })
    and every x: Int, y: Int {
      if square.rect().has(x, y) {
        cover_at(shelf, after, square, x, y)
          == if outline.has(x, y) { cover } else { cover_at(shelf, before, square, x, y) }
      }
    }
}

spec fn is_clipped(
  shelf: Shelf,
  before: Tree,
  after: Tree,
  square: Square,
  outline: Outline,
  cover: Cover,
) -> Bool {
  if is_whole(shelf, before, square.side) {
    is_whole(shelf, after, square.side) and every x: Int, y: Int {
      if square.rect().has(x, y) {
        (cover_at(shelf, after, square, x, y) == cover)
          == (outline.has(x, y) and cover_at(shelf, before, square, x, y) == cover)
      }
    }
  }
}

// Whether the four trees are the node's quarters, as far as any cell or query can tell.
spec fn is_quartered(shelf: Shelf, node: Tree, quarters: Quarters, square: Square) -> Bool {
  square.side > 1
    and is_whole(shelf, node, square.side)
      == (every at in 0..4 { is_whole(shelf, quarters[at], square.side / 2) })
    and every x: Int, y: Int {
      at = ground.quarter_with(square, x, y)
      cover_at(shelf, node, square, x, y) == cover_at(shelf, quarters[at], square.quarter(at), x, y)
    }
}

// Whether two nodes only differ in where their Quad is kept.
spec fn is_same(shelf: Shelf, a: Tree, b: Tree, side: Int) -> Bool {
  is_whole(shelf, a, side) == is_whole(shelf, b, side)
    and (a == b or (ground.quad_of(shelf, a) is some(quad) and ground.quad_of(shelf, b) == quad))
}

// A paint only adds cells to its cover, so that one area tells how many cells have changed.
pub proof fn area_grows_by_changes(
  shelf: Shelf,
  before: Tree,
  after: Tree,
  whole: Square,
  polygon: [Ring],
  cover: Cover,
) {
  require is_whole(shelf, before, whole.side), is_whole(shelf, after, whole.side)
  require every x: Int, y: Int {
    if whole.rect().has(x, y) {
      cover_at(shelf, after, whole, x, y)
        == if is_inside(polygon, x, y) { cover } else { cover_at(shelf, before, whole, x, y) }
    }
  }

  claim after.area_of(whole.side, cover) - before.area_of(whole.side, cover)
    == count_changes(shelf, before, whole, polygon, cover)

  ground.count_cover(
    shelf,
    before,
    whole,
    cover,
    (x, y) => cover_at(shelf, before, whole, x, y) == cover,
  )
  ground.count_cover(
    shelf,
    after,
    whole,
    cover,
    (x, y) => cover_at(shelf, after, whole, x, y) == cover,
  )
  ground.count_both(
    whole,
    (x, y) => cover_at(shelf, before, whole, x, y) == cover,
    (x, y) => is_inside(polygon, x, y) and cover_at(shelf, before, whole, x, y) != cover,
    (x, y) => cover_at(shelf, after, whole, x, y) == cover,
  )
}
