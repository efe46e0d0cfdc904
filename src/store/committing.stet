// Paints a polygon on a map, commits that to the journal, and copies it into place.
part of store

// A polygon that's safely on disk. If there's a `delay`, that kept it from leaving the journal.
pub data Painted { changed_cells: Int, delay: io.Error? }

pub fn paint(path: Path, polygon: Polygon, cover: Cover) -> Painted {
  claim if succeeds { Draft.commit returned _ }

  // A failure says that the polygon may have been saved just when the commit has been tried.
  claim if fails { (fails MaybeSaved(_)) == io.Folder.rename called }

  // A commit replaces any journal, so one that was left behind has to be applied first.
  claim before Draft.start(place, _, _) {
    any journal.open(opened, _) returned found {
      opened == place and (found is none or Journal.apply returned _)
    }
  }

  // A polygon with a corner off the map is refused, and no other is taken for one.
  claim before painting.paint(_, side, _, _) { is_on_map(polygon, side) }
  claim if fails OffTheMap(_) {
    any open_locked returned map { not is_on_map(polygon, map.header.side) }
  }

  // What's committed is this polygon, and the count is the one for it.
  claim before Store.commit_polygon(_, place, drawn, given) {
    io.Folder.open_to_edit(path) returned place and drawn == polygon and given == cover
  }

  claim if succeeds { Store.commit_polygon returned result.changed_cells }

  expect_map(path)
  folder = io.Folder.open_to_edit(path)

  // The file `pages` is opened three times. The first only marks this paint's place in line, and is
  // closed to give that up.
  held = turns.lock_to_paint(folder, folder.open_to_write(pages_name, create: false))

  // The second is the only one that's written to, and only by applying a journal.
  target = folder.open_to_write(pages_name, create: false)
  apply_journal(folder, target)

  // The third is the Store's own, which reads the map as a query would, now that it's up to date.
  map = open_locked(folder, held)
  map.check_corners(polygon)
  changed_cells = map.commit_polygon(folder, polygon, cover) catch e {
    // This only gives the room back sooner, since the next paint discards the draft too.
    journal.discard_draft(folder) catch _ {}
    fail e
  }

  apply_journal(folder, target) catch e {
    if e is io.Error(delay) { return Painted { changed_cells, delay } }
    fail MaybeSaved { cause: "{e}" }  // The journal didn't read back as it was written.
  }

  Painted { changed_cells, delay: none }
}

// Returns the number of cells that changed.
fn Store.commit_polygon(self, folder: io.Folder, polygon: Polygon, cover: Cover) -> Int {
  // The root that's committed is the map's own, with the polygon painted on it.
  claim if succeeds { Transaction.commit returned _ }
  claim before Transaction.commit(_, _, committed) {
    painting.paint(@header.root, @header.side, polygon, cover) returned committed
  }

  // The count is of the cells inside the polygon that had another cover.
  claim every shelf: Shelf {
    if succeeds and @is_read_from(shelf) {
      result
        == painting.count_changes(shelf, @header.root, Square.whole(@header.side), polygon, cover)
    }
  }

  Header { side, root, .. } = @header
  var change = Transaction(@header, Draft.start(folder, pages_name, @header))
  painted = with Pages = self, PageChanges = edit change {
    painting.paint(root, side, polygon, cover)
  }

  change.commit(folder, painted)
  prove every shelf: Shelf {
    if @is_read_from(shelf) {
      painted.area_of(side, cover) - root.area_of(side, cover)
        == painting.count_changes(shelf, root, Square.whole(side), polygon, cover)
    }
  } by {
    painting.area_grows_by_changes(shelf, root, painted, Square.whole(side), polygon, cover)
  }

  painted.areas(side).of(cover) - root.areas(side).of(cover)
}

fn apply_journal(folder: io.Folder, target: io.File) {
  if journal.open(folder, target) is some(committed) { committed.apply(folder, target) }
}
