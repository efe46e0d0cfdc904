// Refuses a polygon, a parcel or a corner that's off the map.
part of store

pub data OffTheMap { point: Point, side: Side }

spec fn is_on_map(polygon: Polygon, side: Int) -> Bool {
  every ring in polygon {
    every corner in ring { corner.x <= side and corner.y <= side }
  }
}

spec fn runs_off_map(parcel: Polygon?, side: Int) -> Bool {
  parcel is some(rings) and not is_on_map(rings, side)
}

fn Store.check_parcel(self, parcel: Polygon?) {
  if parcel is some(rings) { @check_corners(rings) }
}

fn Store.check_corners(self, polygon: Polygon) {
  claim fails == not is_on_map(polygon, @header.side)

  for ring in polygon {
    for corner in ring { @check_corner(corner) }
  }
}

// A corner may be on the map's far edges, where a cell can't.
fn Store.check_corner(self, point: Point) {
  side = @header.side
  if point.x > side or point.y > side { fail OffTheMap { point, side } }
}
