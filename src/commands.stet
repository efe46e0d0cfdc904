// The commands that have an answer. Each gets it from the store, and then has it printed.
import ./cover { Areas, Cover }
import ./grid { Point }
import ./hectares { CellSize }
import ./polygon { Polygon }
import ./reports { Threshold, print_list, print_totals }
import ./store { Store }

pub fn paint(folder: Path, polygon: Polygon, cover: Cover) {
  // It only reports a polygon that has been committed, and prints that paint's own count.
  claim before Console.print(line) {
    any store.paint(place, drawn, given) returned painted {
      place == folder
        and drawn == polygon
        and given == cover
        and line.starts_with("{painted.changed_cells} cell")
    }
  }

  reports.print_painted(store.paint(folder, polygon, cover), cover)
}

pub type Corners = List<Point> where it.size == 0 or it.size == 2, "must be two corners, or none"

spec fn is_asked_for(a: Point, b: Point, corners: [Point], side: Int) -> Bool {
  if corners is [first, second] {
    a == first and b == second
  } else {
    a.x == 0 and a.y == 0 and b.x == side and b.y == side
  }
}

pub fn area(folder: Path, corners: Corners, parcel: Polygon?, cell_size: CellSize?) {
  // It prints the areas of the rectangle that was asked for, or else the whole map's.
  claim before Store.areas(map, a, b) { is_asked_for(a, b, corners, map.header.side) }
  claim if succeeds and parcel is none {
    last Store.areas returned areas and print_totals(areas, cell_size) called
  }

  // Given a parcel, it prints that one's areas.
  claim if succeeds and parcel is some(rings) {
    last Store.parcel_areas(_, rings) returned areas and print_totals(areas, cell_size) called
  }

  map = store.open(folder)
  areas = measure_areas(map, corners, parcel)
  map.close()
  print_totals(areas, cell_size)
}

fn measure_areas(map: Store, corners: Corners, parcel: Polygon?) -> Areas {
  if parcel is some(rings) { return map.parcel_areas(rings) }
  if corners is [a, b] { return map.areas(a, b) }
  side = map.header.side
  map.areas(Point { x: 0, y: 0 }, Point { x: side, y: side })
}

pub fn patch(folder: Path, cell: Point, parcel: Polygon?) {
  // It prints the patch around the cell that was asked for.
  claim before Console.print(line) {
    last Store.patch(_, cell, parcel) returned found and line == "{found.cover.name} {found.cells}"
  }

  map = store.open(folder)
  found = map.patch(cell, parcel)
  map.close()
  reports.print_patch(found)
}

pub fn patches(folder: Path, cover: Cover, parcel: Polygon?, at_least: Threshold?) {
  // It prints the list that was asked for, and nothing before it has all of that.
  claim before Console.print(_) { Store.patches returned _ }
  claim if succeeds {
    last Store.patches(_, cover, parcel) returned found and print_list(found, at_least) called
  }

  map = store.open(folder)
  found = map.patches(cover, parcel)
  map.close()
  print_list(found, at_least)
}

pub fn check(folder: Path) {
  map = store.open(folder)
  summary = map.audit()
  map.close()
  reports.print_summary(summary)
}
