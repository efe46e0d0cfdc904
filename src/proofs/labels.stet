// Why each root's extent describes just the cells whose labels lead to it.
part of labels

data Leaf { rect: Rect, label: Size }

spec fn label_among(leaves: [Leaf], x: Int, y: Int) -> Size? {
  latest = try leaves.last()
  if latest.rect.holds(x, y) { latest.label } else { label_among(leaves[..leaves.size - 1], x, y) }
}

pub spec fn Labels.label_at(self, x: Int, y: Int) -> Size? { label_among(@leaves, x, y) }

pub spec fn Labels.root(self, label: Int) -> Size? { @roots.get(label) }

pub spec fn Labels.root_at(self, x: Int, y: Int) -> Size? { @root(try @label_at(x, y)) }

pub spec fn Labels.labeled_cells(self, whole: Square) -> Int {
  count_where(whole, (x, y) => @label_at(x, y) is not none)
}

spec fn Labels.is_forest(self) -> Bool {
  @roots.size == @parents.size and every label in 0..@parents.size {
    (parent, root) = (@parents[label], @roots[label])
    parent <= label
      and root <= label
      and @roots[parent] == root
      and @roots[root] == root
      and (parent == label) == (root == label)
  }
}

pub spec fn Labels.measures(self, whole: Square, root: Size, extent: Extent) -> Bool {
  opaque

  extent.measures(whole, (x, y) => @root_at(x, y) == root)
}

spec fn Labels.has_true_extents(self, whole: Square) -> Bool {
  @extents.values().sum(extent => extent.cells) == @labeled_cells(whole) and every root: Size {
    if @extents.get(root) is some(extent) { @measures(whole, root, extent) }
  }
}

spec fn Labels.is_well_formed(self) -> Bool {
  @is_forest()
    and (every label: Size { @extents.has(label) == (@root(label) == label) })
    and every x: Int, y: Int {
      if @label_at(x, y) is some(label) { label < @roots.size }
    }
}

pub spec fn Labels.is_sound(self, whole: Square) -> Bool {
  @is_well_formed() and @has_true_extents(whole)
}

pub spec fn Labels.has_room_for(self, whole: Square, leaf: Rect) -> Bool {
  @is_sound(whole)
    and whole.rect().encloses(leaf)
    and leaf.left < leaf.right
    and leaf.top < leaf.bottom
    and every x: Int, y: Int {
      if leaf.holds(x, y) { @label_at(x, y) is none }
    }
}

// The leaf's cells have got the label, and the others are as they were.
pub spec fn Labels.adds(self, before: Labels, leaf: Rect, label: Size) -> Bool {
  @root(label) is not none and every x: Int, y: Int {
    if leaf.holds(x, y) {
      @label_at(x, y) == label
    } else {
      @label_at(x, y) == before.label_at(x, y) and @root_at(x, y) == before.root_at(x, y)
    }
  }
}

// The two labels' patches have become one, and the others are as they were.
pub spec fn Labels.merges(self, before: Labels, one: Size, other: Size) -> Bool {
  @leaves == before.leaves
    and (@root(one) == before.root(one) or @root(one) == before.root(other))
    and every label: Int {
      was = before.root(label)
      @root(label)
        == if was == before.root(one) or was == before.root(other) { @root(one) } else { was }
    }
}

// Each extent describes the cells of one root, and each root has one extent.
pub spec fn Labels.are_listed_in(self, list: [Extent], whole: Square) -> Bool {
  list.sum(extent => extent.cells) == @labeled_cells(whole)
    and (every extent in list {
      @root_at(extent.first.x, extent.first.y) is some(root) and @measures(whole, root, extent)
    })
    and every x: Int, y: Int {
      if @root_at(x, y) is some(root) { @count_extents(list, root) == 1 }
    }
}

pub spec fn Labels.count_extents(self, list: [Extent], root: Size) -> Int {
  list.count(extent => @root_at(extent.first.x, extent.first.y) == root)
}

proof fn each_root_is_listed(labels: Labels, whole: Square) {
  require labels.is_sound(whole)
  claim labels.are_listed_in(labels.extents.values(), whole)

  (roots, list) = (labels.extents.keys(), labels.extents.values())
  prove every at in 0..list.size {
    labels.measures(whole, roots[at], list[at])
      and labels.root_at(list[at].first.x, list[at].first.y) == roots[at]
  }

  prove every root: Size {
    if labels.extents.has(root) { labels.count_extents(list, root) == 1 }
  } by {
    if roots.find(root) is some(at) {
      count_just_one(list, at, extent => labels.root_at(extent.first.x, extent.first.y) == root)
    }
  }
}

proof fn count_just_one(list: [Extent], at: Int, test: fn(Extent) -> Bool) {
  require 0 <= at < list.size, every other in 0..list.size { test(list[other]) == (other == at) }
  claim list.count(test) == 1
}

pub proof fn same_cells_same_extent(
  extent: Extent,
  whole: Square,
  a: fn(Int, Int) -> Bool,
  b: fn(Int, Int) -> Bool,
) {
  require extent.measures(whole, a)
  require every x: Int, y: Int { a(x, y) == b(x, y) }
  claim extent.measures(whole, b)

  ground.count_same(whole, a, b)
}

proof fn extent_of_leaf(leaf: Rect, whole: Square, has: fn(Int, Int) -> Bool) {
  require whole.rect().encloses(leaf), leaf.left < leaf.right, leaf.top < leaf.bottom
  require every x: Int, y: Int { has(x, y) == leaf.holds(x, y) }
  claim Extent.of(leaf).measures(whole, has)

  ground.count_rect(whole, leaf, has)
}

proof fn extents_add_up(
  one: Extent,
  other: Extent,
  whole: Square,
  a: fn(Int, Int) -> Bool,
  b: fn(Int, Int) -> Bool,
  both: fn(Int, Int) -> Bool,
) {
  require one.measures(whole, a), other.measures(whole, b)
  require every x: Int, y: Int { Int(both(x, y)) == Int(a(x, y)) + Int(b(x, y)) }
  claim one.plus(other).measures(whole, both)

  ground.count_both(whole, a, b, both)
}

proof fn leaf_is_measured(
  before: Labels,
  after: Labels,
  whole: Square,
  leaf: Rect,
  label: Size,
  root: Size,
) {
  require before.has_room_for(whole, leaf),
    after.adds(before, leaf, label),
    after.root(label) == root
  claim after.labeled_cells(whole) == before.labeled_cells(whole) + leaf.cells()
  claim if before.extents.get(root) is some(extent) {
    after.measures(whole, root, extent.plus(Extent.of(leaf)))
  } else {
    after.measures(whole, root, Extent.of(leaf))
  }

  claim every other: Size {
    if other != root and before.extents.get(other) is some(extent) {
      after.measures(whole, other, extent)
    }
  } by {
    same_cells_same_extent(
      before.extents[other],
      whole,
      (x, y) => before.root_at(x, y) == other,
      (x, y) => after.root_at(x, y) == other,
    )
  }

  extent_of_leaf(leaf, whole, (x, y) => leaf.holds(x, y))
  ground.count_both(
    whole,
    (x, y) => before.label_at(x, y) is not none,
    (x, y) => leaf.holds(x, y),
    (x, y) => after.label_at(x, y) is not none,
  )
  if before.extents.get(root) is some(extent) {
    extents_add_up(
      extent,
      Extent.of(leaf),
      whole,
      (x, y) => before.root_at(x, y) == root,
      (x, y) => leaf.holds(x, y),
      (x, y) => after.root_at(x, y) == root,
    )
  } else {
    extent_of_leaf(leaf, whole, (x, y) => after.root_at(x, y) == root)
  }
}

proof fn merge_is_measured(before: Labels, after: Labels, whole: Square, kept: Size, merged: Size) {
  require before.is_sound(whole),
    kept != merged,
    before.extents.has(kept),
    before.extents.has(merged)
  require after.leaves == before.leaves
  require every label: Int {
    after.root(label) == if before.root(label) == merged { some(kept) } else { before.root(label) }
  }

  claim after.measures(whole, kept, before.extents[kept].plus(before.extents[merged]))
  claim every other: Size {
    if other != kept and other != merged and before.extents.get(other) is some(extent) {
      after.measures(whole, other, extent)
    }
  } by {
    same_cells_same_extent(
      before.extents[other],
      whole,
      (x, y) => before.root_at(x, y) == other,
      (x, y) => after.root_at(x, y) == other,
    )
  }

  extents_add_up(
    before.extents[kept],
    before.extents[merged],
    whole,
    (x, y) => before.root_at(x, y) == kept,
    (x, y) => before.root_at(x, y) == merged,
    (x, y) => after.root_at(x, y) == kept,
  )
}
