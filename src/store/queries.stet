// Answers the queries, each by one of the walks over the tree.
part of store

pub data OutsideParcel { cell: Point }

spec fn Store.land(self, shelf: Shelf, cover: Cover, parcel: Polygon?) -> Land {
  Land { shelf, root: @header.root, side: @header.side, cover, parcel }
}

// Totals the rectangle that has these opposite corners.
pub fn Store.areas(self, a: Point, b: Point) -> Areas {
  spec rect = Rect {
    left: min(a.x, b.x),
    top: min(a.y, b.y),
    right: max(a.x, b.x),
    bottom: max(a.y, b.y),
  }

  // A rectangle that runs off the map is refused, and no other is taken for one. The refusal names
  // the first of the two corners that's off it.
  claim (fails OffTheMap(_)) == not Square.whole(@header.side).rect().encloses(rect)
  claim if fails OffTheMap(e) {
    e.point == if max(a.x, a.y) > @header.side { a } else { b }
  }

  // The answer is for all of the rectangle, and each area is an exact count of its cells.
  claim if succeeds { result.total() == rect.cells() }
  claim every shelf: Shelf, cover: Cover {
    if succeeds and @is_read_from(shelf) {
      result.of(cover) == count_cells(shelf, @header.root, Square.whole(@header.side), rect, cover)
    }
  }

  @check_corner(a)
  @check_corner(b)
  with Pages = self {
    survey.areas_in(@header.root, Square.whole(@header.side), Rect.between(a, b))
  }
}

pub fn Store.parcel_areas(self, parcel: Polygon) -> Areas {
  claim (fails OffTheMap(_)) == not is_on_map(parcel, @header.side)

  // The areas add up to the parcel's cells, and each is an exact count of those with its cover.
  claim if succeeds {
    result.total() == survey.cells_inside(parcel, Square.whole(@header.side))
  }

  claim every shelf: Shelf, cover: Cover {
    if succeeds and @is_read_from(shelf) {
      result.of(cover) == @land(shelf, cover, parcel).cells_in(Square.whole(@header.side))
    }
  }

  @check_corners(parcel)
  with Pages = self { survey.areas_within(@header.root, @header.side, parcel) }
}

pub fn Store.patch(self, spot: Point, parcel: Polygon?) -> Patch {
  spec is_off_map =
    spot.x >= @header.side or spot.y >= @header.side or runs_off_map(parcel, @header.side)
  claim (fails OffTheMap(_)) == is_off_map
  claim (fails OutsideParcel(_)) == (not is_off_map and not is_within(parcel, spot.x, spot.y))

  // The answer is the patch around this cell of this map, within any parcel.
  claim every shelf: Shelf {
    if succeeds and @is_read_from(shelf) {
      search = Search { shelf, root: @header.root, side: @header.side, spot, parcel }
      result.cover == search.cover_at(spot.x, spot.y) and result.cells == search.patch_cells()
    }
  }

  Header { side, root, .. } = @header
  @check_parcel(parcel)
  whole = Square.whole(side)
  if not whole.rect().has(spot.x, spot.y) { fail OffTheMap { point: spot, side } }
  if parcel is some(rings) and not polygon.has_cell(rings, spot) {
    fail OutsideParcel { cell: spot }
  }

  cover = with Pages = self { patch.cover_of(root, whole, Rect.of_cell(spot)) }
  view = @view(parcel, cover)
  prove every shelf: Shelf {
    if @is_read_from(shelf) {
      Search { shelf, root: view.root, side, spot }.patch_cells()
        == Search { shelf, root, side, spot, parcel }.patch_cells()
    }
  } by {
    reach.same_cells_same_patch(
      Search { shelf, root: view.root, side, spot },
      Search { shelf, root, side, spot, parcel },
    )
  }

  cells = with Pages = view { patch.cells_around(view.root, side, spot, cover) }
  Patch { cover, cells }
}

pub fn Store.patches(self, cover: Cover, parcel: Polygon?) -> List<Extent> {
  claim (fails OffTheMap(_)) == runs_off_map(parcel, @header.side)

  // Each cell of the cover is in just one of the patches, each of which is as `patch` would find
  // it, and they add up to the cover's area.
  claim if succeeds { census.are_in_order(result) }
  claim every shelf: Shelf {
    if succeeds and @is_read_from(shelf) {
      census.are_patches_of(result, @land(shelf, cover, parcel))
    }
  }

  @check_parcel(parcel)
  view = @view(parcel, cover)
  with Pages = view { census.patches(view.root, @header.side, cover) }
}

pub fn Store.audit(self) -> Summary {
  with Pages = self { audit.run(@header) }
}
