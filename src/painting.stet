// Paints a polygon, or clips a map to a parcel, in one walk down the tree.
//
// A page that the polygon's edge passes through is loaded and freed on the way down, and its Quad
// joins its parent's. On the way back up, whatever doesn't fit in a page is cut off and saved. That
// one rule both splits and merges pages, and only those along the current path are in memory.
part proofs/painting

import ./cover { Cover }
import ./grid { Side, Square }
import ./ground { Shelf, cover_at, is_whole, pages_agree_with }
import ./pages { PageChanges }
import ./polygon { Coverage, Outline, Polygon, Ring, is_inside }
import ./tree { Link, Quad, Quarters, Tree, quarters_fit }

// What a walk does with its polygon and its cover.
type Job = paint | clip

// Returns the map's new root, which is a leaf or a Link.
pub fn paint(take root: Tree, side: Side, polygon: Polygon, cover: Cover) -> Tree {
  proved require root.fits(side)
  claim if succeeds { result.fits(side) and result is not :split(_) }

  // Every cell inside the polygon gets the cover, and every other cell keeps its own.
  claim every shelf: Shelf, x: Int, y: Int {
    if succeeds and pages_agree_with(shelf) and 0 <= x < side and 0 <= y < side {
      whole = Square.whole(side)
      cover_at(shelf, result, whole, x, y)
        == if is_inside(polygon, x, y) { cover } else { cover_at(shelf, old root, whole, x, y) }
    }
  }

  // The areas that the Links record stay true, which is what queries rely on.
  claim every shelf: Shelf {
    if succeeds and pages_agree_with(shelf) and is_whole(shelf, old root, side) {
      is_whole(shelf, result, side)
    }
  }

  rewrite(root, side, polygon, cover, :paint)
}

// Returns the root of a map that has `cover` just where this one has it inside the parcel. Its
// other ground means nothing. It shares the pages that are wholly inside, and reads none that's
// outside.
pub fn clip(take root: Tree, side: Side, parcel: Polygon, cover: Cover) -> Tree {
  proved require root.fits(side)
  claim if succeeds { result.fits(side) and result is not :split(_) }
  claim every shelf: Shelf {
    if succeeds and pages_agree_with(shelf) and is_whole(shelf, old root, side) {
      whole = Square.whole(side)
      is_whole(shelf, result, side) and every x: Int, y: Int {
        if whole.rect().has(x, y) {
          (cover_at(shelf, result, whole, x, y) == cover)
            == (is_inside(parcel, x, y) and cover_at(shelf, old root, whole, x, y) == cover)
        }
      }
    }
  }

  rewrite(root, side, parcel, cover, :clip)
}

// The number of cells that are inside the polygon and don't have the cover yet.
pub spec fn count_changes(
  shelf: Shelf,
  root: Tree,
  whole: Square,
  polygon: [Ring],
  cover: Cover,
) -> Int {
  ground.count_where(
    whole,
    (x, y) => is_inside(polygon, x, y) and cover_at(shelf, root, whole, x, y) != cover,
  )
}

fn rewrite(take root: Tree, side: Side, polygon: Polygon, cover: Cover, job: Job) -> Tree {
  proved require root.fits(side)

  rewritten = rewrite_square(root, Outline.of(polygon, Square.whole(side)), cover, job)
  if rewritten is :split(_) { saved(rewritten, side) } else { rewritten }
}

fn rewrite_square(take node: Tree, outline: Outline, cover: Cover, job: Job) -> Tree {
  proved require node.fits(outline.square.side)
  claim if succeeds { result.fits(outline.square.side) }
  claim every shelf: Shelf {
    if succeeds and pages_agree_with(shelf) {
      is_rewritten(shelf, old node, result, outline.square, outline, cover, job)
    }
  }

  prove every shelf: Shelf, x: Int, y: Int {
    if is_whole(shelf, node, outline.square.side) and node.plainly_lacks(cover) {
      cover_at(shelf, node, outline.square, x, y) != cover
    }
  } by {
    ground.no_area_means_no_cell(shelf, node, outline.square, cover, x, y)
  }

  match step_for(node, outline.coverage(), cover, job) {
    :keep => node
    :fill => {
      free_pages(node)
      :leaf(cover)
    }
    :blank => :leaf(other_than(cover))
    :quarter => {
      square = outline.square
      var quarters = open(node, square)
      spec opened = quarters
      for at in 0..4 {
        invariant quarters_fit(quarters, square)
        invariant every later in at..4 { quarters[later] == opened[later] }
        invariant every shelf: Shelf {
          if pages_agree_with(shelf) {
            is_quartered(shelf, old node, opened, square) and every done in 0..at {
              part = square.quarter(done)
              is_rewritten(shelf, opened[done], quarters[done], part, outline, cover, job)
            }
          }
        }

        // `replace` moves the quarter out without a copy. The leaf only holds its place.
        quarter = replace(edit quarters[at], :leaf(cover))
        quarters[at] = rewrite_square(quarter, outline.within(square.quarter(at)), cover, job)
      }

      join_to_fit(square, quarters)
    }
  }
}

// What becomes of one square.
type Step =
  | keep     // It stays as it is.
  | fill     // It all gets the cover.
  | blank    // It's left with none of the cover.
  | quarter  // Each quarter is taken by itself.

fn step_for(node: Tree, coverage: Coverage, cover: Cover, job: Job) -> Step {
  match job {
    :paint => match coverage {
      _ if node is :leaf(current) and current == cover => :keep
      :outside => :keep
      :inside => :fill
      :partly => :quarter
    }
    :clip => match coverage {
      _ if node.plainly_lacks(cover) => :blank
      :outside => :blank
      :inside => :keep
      :partly => :quarter
    }
  }
}

// A clipped map only says where its one cover is, so any other will do for the ground that's cut
// away. It's always the same one, so that such squares merge.
fn other_than(cover: Cover) -> Cover {
  if cover is :meadow { :woodland } else { :meadow }
}

fn open(take node: Tree, square: Square) -> Quarters {
  require square.side > 1
  proved require node.fits(square.side)
  claim if succeeds { quarters_fit(result, square) }
  claim every shelf: Shelf {
    if succeeds and pages_agree_with(shelf) { is_quartered(shelf, old node, result, square) }
  }

  match take node {
    :leaf(cover) => tree.all_of(cover)
    :split(quad) => (take quad.value).into_quarters()
    :link(link) => load_and_free(link.value).into_quarters()
  }
}

// Moves the largest quarters to pages of their own until the rest fit on one. Each of those pages
// is about a quarter full at least.
fn join_to_fit(square: Square, take quarters: Quarters) -> Tree {
  require square.side > 1
  proved require quarters_fit(quarters, square)
  claim if succeeds { result.fits(square.side) }
  claim every shelf: Shelf {
    if succeeds and pages_agree_with(shelf) { is_quartered(shelf, result, old quarters, square) }
  }

  while tree.joined_bytes(quarters) > PageChanges.page_size() {
    invariant quarters_fit(quarters, square)
    invariant every shelf: Shelf {
      if pages_agree_with(shelf) {
        every at in 0..4 {
          is_same(shelf, quarters[at], (old quarters)[at], square.side / 2)
        }
      }
    }

    largest = quarters.find_max_by(quarter => quarter.bytes()) else panic("there are four")
    quarters[largest] = saved(quarters[largest], square.side / 2)
  }

  tree.join(square.side, quarters)
}

// Moves a Quad to a page of its own, and returns the Link that takes its place.
fn saved(node: Tree, side: Side) -> Tree {
  proved require node.fits(side)
  claim if succeeds { result is :link(_) and result.fits(side) }
  claim every shelf: Shelf {
    if succeeds and pages_agree_with(shelf) { is_same(shelf, result, node, side) }
  }

  :split(quad) = node else panic("four Links fit on any page, so only a Quad needs saving")
  :link(Box.of(pages.save(quad.value)))
}

fn free_pages(node: Tree) {
  match node {
    :leaf(_) => {}
    :split(quad) => for quarter in quad.quarters { free_pages(quarter) }
    :link(link) => for quarter in load_and_free(link.value).quarters { free_pages(quarter) }
  }
}

fn load_and_free(link: Link) -> Quad {
  quad = pages.load(link)
  PageChanges.free(link.page.number)
  quad
}
