// The patches that a sweep has met so far. Ground that seems apart gets a label of its own, and two
// labels are merged when they turn out to touch. It's a union-find.
part proofs/labels

import ./grid { Point, Rect, Square }
import ./ground { count_where }

pub data Extent {
  cells: Int,
  first: Point,  // the westernmost cell of its northernmost row
  box: Rect,     // the smallest rectangle that holds it
}

// Whether it describes just these cells of the map.
pub spec fn Extent.measures(self, whole: Square, has: fn(Int, Int) -> Bool) -> Bool {
  @cells == count_where(whole, has)
    and has(@first.x, @first.y)
    and (every x: Int, y: Int {
      if has(x, y) {
        @box.holds(x, y) and (y > @first.y or (y == @first.y and x >= @first.x))
      }
    })
    and @box.top == @first.y
    and (any y: Int { has(@box.left, y) })
    and (any y: Int { has(@box.right - 1, y) })
    and (any x: Int { has(x, @box.bottom - 1) })
}

fn Extent.of(leaf: Rect) -> Extent {
  Extent { cells: leaf.cells(), first: Point { x: leaf.left, y: leaf.top }, box: leaf }
}

// The two must have no cell in common.
fn Extent.plus(self, other: Extent) -> Extent {
  is_first = (@first.y, @first.x) < (other.first.y, other.first.x)
  Extent {
    cells: @cells + other.cells,
    first: if is_first { @first } else { other.first },
    box: Rect {
      left: min(@box.left, other.box.left),
      top: min(@box.top, other.box.top),
      right: max(@box.right, other.box.right),
      bottom: max(@box.bottom, other.box.bottom),
    },
  }
}

pub type Labels {
  parents: List<Size> = [],            // the label that each was merged into, or itself for a root
  extents: Map<Size, Extent> = Map(),  // by root, since a long boundary takes many labels

  roots: ProofOnly<List<Size>> = proof_only([]),  // where each label's parents lead
  leaves: ProofOnly<List<Leaf>> = proof_only([]),
}

pub fn Labels.new() -> Labels {
  claim every whole: Square { result.is_sound(whole) }
  claim every x: Int, y: Int { result.label_at(x, y) is none }

  prove every whole: Square { Labels {}.labeled_cells(whole) == 0 } by {
    ground.count_none(whole, (x, y) => Labels {}.label_at(x, y) is not none)
  }

  Labels {}
}

// Starts a patch with this leaf, and returns its label.
pub fn Labels.start(edit self, leaf: Rect) -> Size {
  claim every whole: Square {
    if (old self).has_room_for(whole, leaf) {
      @is_sound(whole) and @adds(old self, leaf, result) and every x: Int, y: Int {
        if not leaf.holds(x, y) { @root_at(x, y) != @root(result) }
      }
    }
  }

  label = @parents.size
  @parents.push(label)
  @extents[label] = Extent.of(leaf)
  @roots = proof_only(@roots + [label])
  @leaves = proof_only(@leaves + [Leaf { rect: leaf, label }])
  prove every whole: Square {
    if (old self).has_room_for(whole, leaf) { @is_sound(whole) }
  } by {
    prove @adds(old self, leaf, label)
    leaf_is_measured(old self, self, whole, leaf, label, label)
  }

  label
}

// Adds a leaf to the patch that has this label.
pub fn Labels.grow(edit self, label: Size, leaf: Rect) {
  claim every whole: Square {
    if (old self).has_room_for(whole, leaf) { @is_sound(whole) and @adds(old self, leaf, label) }
  }

  root = @root_of(label)
  edit extent = @extents[root]
  extent = extent.plus(Extent.of(leaf))
  @leaves = proof_only(@leaves + [Leaf { rect: leaf, label }])
  prove every whole: Square {
    if (old self).has_room_for(whole, leaf) { @is_sound(whole) }
  } by {
    prove @adds(old self, leaf, label)
    leaf_is_measured(old self, self, whole, leaf, label, root)
  }
}

pub fn Labels.merge(edit self, one: Size, other: Size) {
  claim every whole: Square {
    if (old self).is_sound(whole) { @is_sound(whole) and @merges(old self, one, other) }
  }

  (a, b) = (@root_of(one), @root_of(other))
  if a == b { return }

  (kept, merged) = (min(a, b), max(a, b))
  @extents[kept] = @extents[kept].plus(@extents[merged])
  _ = @extents.swap_remove(merged)
  @parents[merged] = kept
  @roots = proof_only(@roots.map(root => if root == merged { kept } else { root }))
  prove every whole: Square {
    if (old self).is_sound(whole) { @is_sound(whole) }
  } by {
    merge_is_measured(old self, self, whole, kept, merged)
  }
}

pub fn Labels.extents(self) -> List<Extent> {
  claim every whole: Square {
    if @is_sound(whole) { @are_listed_in(result, whole) }
  } by {
    if @is_sound(whole) { each_root_is_listed(self, whole) }
  }

  @extents.values()
}

// This halves the path as it goes, which keeps later searches short.
fn Labels.root_of(edit self, label: Size) -> Size {
  claim identical(self, Labels { ..old self, parents: @parents })
  claim if (old self).is_forest() { @is_forest() and @root(label) == result }

  var at = label
  while @parents[at] != at {
    invariant if (old self).is_forest() { @is_forest() and @root(at) == @root(label) }

    @parents[at] = @parents[@parents[at]]
    at = @parents[at]
  }

  at
}
