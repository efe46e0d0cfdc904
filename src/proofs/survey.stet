// Why a parcel's areas are counts of its cells.
part of survey

spec fn is_outline_of(parcel: Polygon, outline: Outline) -> Bool {
  every x: Int, y: Int {
    if outline.square.rect().has(x, y) { outline.has(x, y) == is_inside(parcel, x, y) }
  }
}

// In this square, the land is where the node has its cover and the outline takes the cell.
spec fn is_part_of(land: Land, node: Tree, outline: Outline, square: Square) -> Bool {
  is_whole(land.shelf, node, square.side) and every x: Int, y: Int {
    if square.rect().has(x, y) {
      land.has(x, y)
        == (outline.has(x, y) and cover_at(land.shelf, node, square, x, y) == land.cover)
    }
  }
}

// An outline that's settled takes all of its square, or none of it.
proof fn settled_counts(node: Tree, outline: Outline) {
  spec square = outline.square
  spec is_taken = outline.coverage() is :inside
  claim every parcel: Polygon {
    if outline.coverage() is not :partly and is_outline_of(parcel, outline) {
      cells_inside(parcel, square) == if is_taken { square.rect().cells() } else { 0 }
    }
  } by {
    if is_taken {
      ground.count_rect(square, square.rect(), (x, y) => is_inside(parcel, x, y))
    }
  }

  claim every land: Land {
    if outline.coverage() is not :partly and is_part_of(land, node, outline, square) {
      land.cells_in(square) == if is_taken { node.area_of(square.side, land.cover) } else { 0 }
    }
  } by {
    if is_taken {
      ground.count_cover(land.shelf, node, square, land.cover, (x, y) => land.has(x, y))
    }
  }
}

proof fn counts_go_by_quarters(square: Square) {
  require square.side > 1
  claim every parcel: Polygon {
    cells_inside(parcel, square)
      == cells_inside(parcel, square.quarter(0))
        + cells_inside(parcel, square.quarter(1))
        + cells_inside(parcel, square.quarter(2))
        + cells_inside(parcel, square.quarter(3))
  } by {
    ground.count_where_by_quarters(square, (x, y) => is_inside(parcel, x, y))
  }

  claim every land: Land {
    land.cells_in(square)
      == land.cells_in(square.quarter(0))
        + land.cells_in(square.quarter(1))
        + land.cells_in(square.quarter(2))
        + land.cells_in(square.quarter(3))
  } by {
    ground.count_where_by_quarters(square, (x, y) => land.has(x, y))
  }
}
