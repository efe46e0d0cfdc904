// Pages in memory, for the tests of the tree. They're as small as pages can be, so that a small map
// takes several.
import ./model { Grid, Stroke }
import ./pages { Damaged, PageChanges, PageSize, Pages }
import ./painting
import ./tree { Tree }

pub data MemoryPages { used: Map<u32, List<u8>> = Map() }

pub MemoryPages is Pages {
  fn read(self, number: u32) -> List<u8> {
    @used.get(number) else fail Damaged { page: number, problem: :missing }
  }
}

pub MemoryPages is PageChanges {
  fn page_size(self) -> PageSize { 256 }

  fn add(edit self, bytes: [u8]) -> u32 {
    var number: u32 = 1
    while @used.has(number) { number += 1 }
    @used[number] = bytes
    number
  }

  fn free(edit self, number: u32) { _ = @used.swap_remove(number) else panic("freed twice") }
}

// Paints a meadow with the real code and with the model.
pub fn paint_both(strokes: [Stroke]) -> (Tree, Grid) {
  var root = Tree.leaf(:meadow), expected = Grid {}
  for stroke in strokes {
    root = painting.paint(root, model.side, stroke.polygon(), stroke.cover)
    expected.paint(stroke)
  }

  (root, expected)
}
