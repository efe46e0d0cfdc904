// Facts about counts of any cells, whatever the tree. Only these proofs look at a count's rows.
part of ground

pub proof fn count_same(square: Square, a: fn(Int, Int) -> Bool, b: fn(Int, Int) -> Bool) {
  require every x: Int, y: Int {
    if square.rect().has(x, y) { a(x, y) == b(x, y) }
  }

  claim count_where(square, a) == count_where(square, b)

  prove every y in square.y..square.y + square.side {
    count_row_where(square, a, y) == count_row_where(square, b, y)
  }
}

pub proof fn count_none(square: Square, has: fn(Int, Int) -> Bool) {
  require every x: Int, y: Int {
    if square.rect().has(x, y) { not has(x, y) }
  }

  claim count_where(square, has) == 0
}

pub proof fn count_rect(square: Square, rect: Rect, has: fn(Int, Int) -> Bool) {
  require square.rect().encloses(rect)
  require every x: Int, y: Int {
    if square.rect().has(x, y) { has(x, y) == rect.has(x, y) }
  }

  claim count_where(square, has) == rect.cells()

  width = rect.right - rect.left
  count_between(square.x, square.x + square.side, rect.left, rect.right)
  prove every y in square.y..square.y + square.side {
    count_row_where(square, has, y) == if rect.top <= y < rect.bottom { width } else { 0 }
  }

  sum_between(square.y, square.y + square.side, rect.top, rect.bottom, width)
  prove count_where(square, has)
    == range_list(square.y, square.y + square.side)
      .sum(y => if rect.top <= y < rect.bottom { width } else { 0 })
}

proof fn count_between(from: Int, to: Int, low: Int, high: Int) {
  claim range_list(from, to).count(at => low <= at < high) == max(min(to, high) - max(from, low), 0)
}

proof fn sum_between(from: Int, to: Int, low: Int, high: Int, each_one: Int) {
  claim range_list(from, to).sum(at => if low <= at < high { each_one } else { 0 })
    == each_one * max(min(to, high) - max(from, low), 0)
}

pub proof fn count_where_by_quarters(square: Square, has: fn(Int, Int) -> Bool) {
  require square.side > 1
  claim count_where(square, has)
    == count_where(square.quarter(0), has)
      + count_where(square.quarter(1), has)
      + count_where(square.quarter(2), has)
      + count_where(square.quarter(3), has)

  count_half_where(square, has, 0)
  count_half_where(square, has, 2)
}

proof fn count_half_where(square: Square, has: fn(Int, Int) -> Bool, west: Int) {
  require square.side > 1, west == 0 or west == 2

  spec top = square.quarter(west).y
  spec bottom = top + square.side / 2
  claim range_list(top, bottom).sum(y => count_row_where(square, has, y))
    == count_where(square.quarter(west), has) + count_where(square.quarter(west + 1), has)

  prove every y in top..bottom {
    count_row_where(square, has, y)
      == count_row_where(square.quarter(west), has, y)
        + count_row_where(square.quarter(west + 1), has, y)
  }
}

pub proof fn count_both(
  square: Square,
  a: fn(Int, Int) -> Bool,
  b: fn(Int, Int) -> Bool,
  both: fn(Int, Int) -> Bool,
) {
  require every x: Int, y: Int {
    if square.rect().has(x, y) { Int(both(x, y)) == Int(a(x, y)) + Int(b(x, y)) }
  }

  claim count_where(square, both) == count_where(square, a) + count_where(square, b)

  prove every y in square.y..square.y + square.side {
    count_row_where(square, both, y)
      == count_row_where(square, a, y) + count_row_where(square, b, y)
  }
}
