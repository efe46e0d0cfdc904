// Pages in memory, for the tests of the tree. They're as small as pages can be, so that a small map
// takes several.
import random
import ./cover { Cover }
import ./grid { Side, Square }
import ./model { Grid, Stroke }
import ./pages { Damaged, PageChanges, PageSize, Pages }
import ./painting
import ./tree { Tree }

pub data MemoryPages { used: Map<u32, List<u8>> = Map() }

pub MemoryPages is Pages {
  fn read(self, number: u32) -> List<u8> {
    @used.get(number) else fail Damaged { page: number, problem: :missing }
  }
}

pub MemoryPages is PageChanges {
  fn page_size(self) -> PageSize { 256 }

  fn add(edit self, bytes: [u8]) -> u32 {
    var number: u32 = 1
    while @used.has(number) { number += 1 }
    @used[number] = bytes
    number
  }

  fn free(edit self, number: u32) { _ = @used.swap_remove(number) else panic("freed twice") }
}

// Paints a meadow with the real code and with the model.
pub fn paint_both(strokes: [Stroke]) -> (Tree, Grid) {
  var root = Tree.leaf(:meadow), expected = Grid {}
  for stroke in strokes {
    root = painting.paint(root, model.side, stroke.polygon(), stroke.cover)
    expected.paint(stroke)
  }

  (root, expected)
}

// A meadow in which each cell has this chance of being scrub, as a tree and as a model.
pub fn speckled_map(side: Side, scrub_in_ten: Int, edit rng: random.Rng) -> (Tree, Grid) {
  cells = List.filled_by(side * side, _ => if rng.below(10) < scrub_in_ten {
    Cover.scrub
  } else {
    Cover.meadow
  })

  ground = Grid { width: side, cells }
  (tree_of(ground, Square.whole(side), edit rng), ground)
}

// Builds a square's tree straight from the cells, and gives about half its Quads a page of their
// own.
fn tree_of(ground: Grid, square: Square, edit rng: random.Rng) -> Tree {
  if square.side == 1 { return :leaf(ground.at(square.x, square.y)) }
  joined = tree.join(square.side, [
    tree_of(ground, square.quarter(0), edit rng),
    tree_of(ground, square.quarter(1), edit rng),
    tree_of(ground, square.quarter(2), edit rng),
    tree_of(ground, square.quarter(3), edit rng),
  ])
  :split(quad) = joined else return joined
  needs_page = square.side == ground.width or quad.bytes > 60
  if needs_page or rng.below(2) == 0 { :link(Box.of(pages.save(quad.value))) } else { joined }
}
