// The patches that a sweep has met so far. Ground that seems apart gets a label of its own, and two
// labels are merged when they turn out to touch. It's a union-find.
import ./grid { Point, Rect }

pub data Extent {
  cells: Int,
  first: Point,  // the westernmost cell of its northernmost row
  box: Rect,     // the smallest rectangle that holds it
}

fn Extent.of(leaf: Rect) -> Extent {
  Extent { cells: leaf.cells(), first: Point { x: leaf.left, y: leaf.top }, box: leaf }
}

// The two must have no cell in common.
fn Extent.plus(self, other: Extent) -> Extent {
  is_first = (@first.y, @first.x) < (other.first.y, other.first.x)
  Extent {
    cells: @cells + other.cells,
    first: if is_first { @first } else { other.first },
    box: Rect {
      left: min(@box.left, other.box.left),
      top: min(@box.top, other.box.top),
      right: max(@box.right, other.box.right),
      bottom: max(@box.bottom, other.box.bottom),
    },
  }
}

pub type Labels {
  parents: List<Size> = [],            // the label that each was merged into, or itself for a root
  extents: Map<Size, Extent> = Map(),  // by root, since a long boundary takes many labels
}

pub fn Labels.new() -> Labels { Labels {} }

// Starts a patch with this leaf, and returns its label.
pub fn Labels.start(edit self, leaf: Rect) -> Size {
  label = @parents.size
  @parents.push(label)
  @extents[label] = Extent.of(leaf)
  label
}

// Adds a leaf to the patch that has this label.
pub fn Labels.grow(edit self, label: Size, leaf: Rect) {
  edit extent = @extents[@root_of(label)]
  extent = extent.plus(Extent.of(leaf))
}

pub fn Labels.merge(edit self, one: Size, other: Size) {
  (a, b) = (@root_of(one), @root_of(other))
  if a == b { return }

  (kept, merged) = (min(a, b), max(a, b))
  @extents[kept] = @extents[kept].plus(@extents[merged])
  _ = @extents.swap_remove(merged)
  @parents[merged] = kept
}

pub fn Labels.extents(self) -> List<Extent> { @extents.values() }

// This halves the path as it goes, which keeps later searches short.
fn Labels.root_of(edit self, label: Size) -> Size {
  var at = label
  while @parents[at] != at {
    @parents[at] = @parents[@parents[at]]
    at = @parents[at]
  }

  at
}
