// The files in golden/, and the paints that made them.
import ./cover { Cover }
import ./model { Spot, Stroke }

// These were written by the first version of the format, and have to stay readable, so never make
// them again. `pages` has all but the last of `golden_strokes`, which is in `journal`.
// `pages-after` is what applying that gave, and its free list has two list pages.
pub const golden_pages: [u8] = embed "golden/pages"
pub const golden_journal: [u8] = embed "golden/journal"
pub const golden_pages_after: [u8] = embed "golden/pages-after"

// The last version with unsigned journals wrote this one, for the same paint as `golden_journal`.
pub const golden_unsigned_journal: [u8] = embed "golden/journal-unsigned"

fn stroke_of(cover: Cover, corners: [(Int, Int)]) -> Stroke {
  Stroke { cover, shape: corners.map(((x, y)) => Spot { x, y }) }
}

pub const golden_strokes: List<Stroke> = [
  stroke_of(:woodland, [(2, 2), (126, 18), (10, 60), (120, 124), (6, 100)]),
  stroke_of(:scrub, [(0, 0), (128, 10), (4, 40), (126, 80), (2, 126), (60, 6)]),
  stroke_of(:wetland, [(0, 64), (128, 64), (128, 128), (0, 128)]),
  stroke_of(:meadow, [(64, 0), (128, 0), (128, 50), (64, 40)]),
]
