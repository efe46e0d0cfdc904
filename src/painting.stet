// Paints a polygon in one walk down the tree.
//
// A page that the polygon's edge passes through is loaded and freed on the way down, and its Quad
// joins its parent's. On the way back up, whatever doesn't fit in a page is cut off and saved. That
// one rule both splits and merges pages, and only those along the current path are in memory.
import ./cover { Cover }
import ./grid { Side, Square }
import ./pages { PageChanges }
import ./polygon { Outline, Polygon }
import ./tree { Link, Quad, Quarters, Tree }

// Returns the map's new root, which is a leaf or a Link.
pub fn paint(take root: Tree, side: Side, polygon: Polygon, cover: Cover) -> Tree {
  proved require root.fits(side)
  claim if succeeds { result.fits(side) and result is not :split(_) }

  painted = paint_square(root, Outline.of(polygon, Square { x: 0, y: 0, side }), cover)
  if painted is :split(quad) { saved(quad.value) } else { painted }
}

fn paint_square(take node: Tree, outline: Outline, cover: Cover) -> Tree {
  proved require node.fits(outline.square.side)
  claim if succeeds { result.fits(outline.square.side) }

  if node is :leaf(current) and current == cover { return node }
  match outline.coverage() {
    :outside => node
    :inside => {
      free_pages(node)
      :leaf(cover)
    }
    :partly => {
      square = outline.square
      var quarters = open(node, square.side)
      for at in 0..4 {
        invariant every quarter in 0..4 { quarters[quarter].fits(square.side / 2) }

        unpainted = replace(edit quarters[at], :leaf(cover))
        quarters[at] = paint_square(unpainted, outline.within(square.quarter(at)), cover)
      }

      join_to_fit(square.side, quarters)
    }
  }
}

fn open(take node: Tree, side: Side) -> Quarters {
  proved require node.fits(side)
  claim if succeeds {
    every quarter in 0..4 { result[quarter].fits(side / 2) }
  }

  match take node {
    :leaf(cover) => [:leaf(cover), :leaf(cover), :leaf(cover), :leaf(cover)]
    :split(quad) => (take quad.value).into_quarters()
    :link(link) => load_and_free(link.value).into_quarters()
  }
}

// Moves the largest quarters to pages of their own until the rest fit on one. Each of those pages
// is about a quarter full at least.
fn join_to_fit(side: Side, take quarters: Quarters) -> Tree {
  require side > 1
  proved require every quarter in 0..4 { quarters[quarter].fits(side / 2) }
  claim if succeeds { result.fits(side) }

  while tree.joined_bytes(quarters) > PageChanges.page_size() {
    invariant every quarter in 0..4 { quarters[quarter].fits(side / 2) }

    largest = quarters.find_max_by(quarter => quarter.bytes()) else panic("there are four")
    :split(quad) = quarters[largest] else panic("four Links fit on any page")
    quarters[largest] = saved(quad.value)
  }

  tree.join(side, quarters)
}

fn saved(quad: Quad) -> Tree { :link(Box.of(pages.save(quad))) }

fn free_pages(node: Tree) {
  match node {
    :leaf(_) => {}
    :split(quad) => for quarter in quad.quarters { free_pages(quarter) }
    :link(link) => for quarter in load_and_free(link.value).quarters { free_pages(quarter) }
  }
}

fn load_and_free(link: Link) -> Quad {
  quad = pages.load(link)
  PageChanges.free(link.page.number)
  quad
}
