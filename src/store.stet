// A map on disk. It's a folder with the file `pages`, and a journal while a change is under way.
//
// Queries never write. If a journal was left behind, they read its pages in place of the file's,
// and the next paint applies it.
//
// A command opens the folder once, and finds every file through that. So if the folder is moved or
// replaced meanwhile, the command keeps to the one that it locked.
import io
import ./audit { Summary }
import ./census
import ./cover { Areas, Cover }
import ./grid { Point, Rect, Side, Square }
import ./ground { Shelf, count_cells, is_whole, pages_agree_with }
import ./header { Header, header_bytes }
import ./journal { Draft, Journal, MaybeSaved }
import ./labels { Extent }
import ./pages { Damaged, PageChanges, PageSize, Pages }
import ./painting
import ./patch { Patch }
import ./polygon { Polygon }
import ./reach { Land, Search, is_within }
import ./scratch { Scratch }
import ./survey
import ./transaction { Transaction }
import ./tree { Tree }
import ./turns

// A map that's open. No other run can change it until this is dropped.
pub type Store { _lock: io.Lock, file: io.File, pending: Journal?, pub readonly header: Header }

pub data NoMap { folder: Text }
pub data OffTheMap { point: Point, side: Side }
pub data OutsideParcel { cell: Point }

// A polygon that's safely on disk. If there's a `delay`, that kept it from leaving the journal.
pub data Painted { changed_cells: Int, delay: io.Error? }

const pages_name = "pages"

pub fn create(path: Path, side: Side, cover: Cover, page_size: PageSize) {
  // It never replaces a file, and only makes a map where it has found no journal.
  claim never uses files except [
    files.read,
    io.Folder.open_or_create,
    io.Folder.lock,
    io.Folder.save_new,
  ]
  claim before io.Folder.save_new(place, _, _, _, _) {
    last io.Folder.exists(place, journal.file_name) returned false
  }

  folder = io.Folder.open_or_create(path)
  _lock = folder.lock()

  // A journal that's there can't be this map's.
  if folder.exists(journal.file_name) { fail folder.error(journal.file_name, :exists) }
  folder.save_new(pages_name, Header { page_size, side, root: :leaf(cover) }.encode())
}

pub fn open(path: Path) -> Store {
  expect_map(path)
  folder = io.Folder.open_to_read(path)
  open_locked(folder, turns.lock_to_query(folder, folder.open(pages_name)))
}

fn expect_map(path: Path) {
  if not io.exists("{path}/{pages_name}") { fail NoMap { folder: path.display() } }
}

fn open_locked(folder: io.Folder, take held: io.Lock) -> Store {
  file = folder.open(pages_name)
  pending = journal.open(folder, file)
  start = pending_page(pending, 0) else file.read_exact(0, header_bytes) else file.read_all()
  Store { _lock: held, file, pending, header: header.decode(start) }
}

fn pending_page(pending: Journal?, number: u32) -> List<u8>? { (try pending).page(number) }

Store is Pages {
  fn read(self, number: u32) -> List<u8> {
    if pending_page(@pending, number) is some(page) { return page }
    size = @header.page_size
    @file.read_exact(number * size, size) else fail Damaged { page: number, problem: :missing }
  }
}

// A map as a walk for one cover sees it, which has that cover only inside any parcel. The pages
// along the parcel's edge are its own, and the rest are the map's.
type View { map: read Store, scratch: Scratch, root: Tree }

View is Pages {
  fn read(self, number: u32) -> List<u8> { @scratch.page(number) else @map.read(number) }
}

fn Store.view(self, parcel: Polygon?, cover: Cover) -> View {
  var scratch = Scratch(@header)
  rings = parcel else return View { map: self, scratch, root: @header.root }
  root = with Pages = self, PageChanges = edit scratch {
    painting.clip(@header.root, @header.side, rings, cover)
  }

  View { map: self, scratch, root }
}

// The map's whole tree is on the shelf, and so is each page that has been loaded or saved.
spec fn Store.is_read_from(self, shelf: Shelf) -> Bool {
  pages_agree_with(shelf) and is_whole(shelf, @header.root, @header.side)
}

spec fn Store.land(self, shelf: Shelf, cover: Cover, parcel: Polygon?) -> Land {
  Land { shelf, root: @header.root, side: @header.side, cover, parcel }
}

// Totals the rectangle that has these opposite corners.
pub fn Store.areas(self, a: Point, b: Point) -> Areas {
  spec rect = Rect {
    left: min(a.x, b.x),
    top: min(a.y, b.y),
    right: max(a.x, b.x),
    bottom: max(a.y, b.y),
  }

  // A rectangle that runs off the map is refused, and no other is taken for one. The refusal names
  // the first of the two corners that's off it.
  claim (fails OffTheMap(_)) == not Square.whole(@header.side).rect().encloses(rect)
  claim if fails OffTheMap(e) {
    e.point == if max(a.x, a.y) > @header.side { a } else { b }
  }

  // The answer is for all of the rectangle, and each area is an exact count of its cells.
  claim if succeeds { result.total() == rect.cells() }
  claim every shelf: Shelf, cover: Cover {
    if succeeds and @is_read_from(shelf) {
      result.of(cover) == count_cells(shelf, @header.root, Square.whole(@header.side), rect, cover)
    }
  }

  @check_corner(a)
  @check_corner(b)
  with Pages = self {
    survey.areas_in(@header.root, Square.whole(@header.side), Rect.between(a, b))
  }
}

pub fn Store.parcel_areas(self, parcel: Polygon) -> Areas {
  claim (fails OffTheMap(_)) == not is_on_map(parcel, @header.side)

  // The areas add up to the parcel's cells, and each is an exact count of those with its cover.
  claim if succeeds {
    result.total() == survey.cells_inside(parcel, Square.whole(@header.side))
  }

  claim every shelf: Shelf, cover: Cover {
    if succeeds and @is_read_from(shelf) {
      result.of(cover) == @land(shelf, cover, parcel).cells_in(Square.whole(@header.side))
    }
  }

  @check_corners(parcel)
  with Pages = self { survey.areas_within(@header.root, @header.side, parcel) }
}

pub fn Store.patch(self, spot: Point, parcel: Polygon?) -> Patch {
  spec is_off_map =
    spot.x >= @header.side or spot.y >= @header.side or runs_off_map(parcel, @header.side)
  claim (fails OffTheMap(_)) == is_off_map
  claim (fails OutsideParcel(_)) == (not is_off_map and not is_within(parcel, spot.x, spot.y))

  // The answer is the patch around this cell of this map, within any parcel.
  claim every shelf: Shelf {
    if succeeds and @is_read_from(shelf) {
      search = Search { shelf, root: @header.root, side: @header.side, spot, parcel }
      result.cover == search.cover_at(spot.x, spot.y) and result.cells == search.patch_cells()
    }
  }

  Header { side, root, .. } = @header
  @check_parcel(parcel)
  whole = Square.whole(side)
  if not whole.rect().has(spot.x, spot.y) { fail OffTheMap { point: spot, side } }
  if parcel is some(rings) and not polygon.has_cell(rings, spot) {
    fail OutsideParcel { cell: spot }
  }

  cover = with Pages = self { patch.cover_of(root, whole, Rect.of_cell(spot)) }
  view = @view(parcel, cover)
  prove every shelf: Shelf {
    if @is_read_from(shelf) {
      Search { shelf, root: view.root, side, spot }.patch_cells()
        == Search { shelf, root, side, spot, parcel }.patch_cells()
    }
  } by {
    reach.same_cells_same_patch(
      Search { shelf, root: view.root, side, spot },
      Search { shelf, root, side, spot, parcel },
    )
  }

  cells = with Pages = view { patch.cells_around(view.root, side, spot, cover) }
  Patch { cover, cells }
}

pub fn Store.patches(self, cover: Cover, parcel: Polygon?) -> List<Extent> {
  claim (fails OffTheMap(_)) == runs_off_map(parcel, @header.side)

  // Each cell of the cover is in just one of the patches, each of which is as `patch` would find
  // it, and they add up to the cover's area.
  claim if succeeds { census.are_in_order(result) }
  claim every shelf: Shelf {
    if succeeds and @is_read_from(shelf) {
      census.are_patches_of(result, @land(shelf, cover, parcel))
    }
  }

  @check_parcel(parcel)
  view = @view(parcel, cover)
  with Pages = view { census.patches(view.root, @header.side, cover) }
}

pub fn Store.audit(self) -> Summary {
  with Pages = self { audit.run(@header) }
}

spec fn is_on_map(polygon: Polygon, side: Int) -> Bool {
  every ring in polygon {
    every corner in ring { corner.x <= side and corner.y <= side }
  }
}

spec fn runs_off_map(parcel: Polygon?, side: Int) -> Bool {
  parcel is some(rings) and not is_on_map(rings, side)
}

fn Store.check_parcel(self, parcel: Polygon?) {
  if parcel is some(rings) { @check_corners(rings) }
}

fn Store.check_corners(self, polygon: Polygon) {
  claim fails == not is_on_map(polygon, @header.side)

  for ring in polygon {
    for corner in ring { @check_corner(corner) }
  }
}

// A corner may be on the map's far edges, where a cell can't.
fn Store.check_corner(self, point: Point) {
  side = @header.side
  if point.x > side or point.y > side { fail OffTheMap { point, side } }
}

pub fn paint(path: Path, polygon: Polygon, cover: Cover) -> Painted {
  claim if succeeds { Draft.commit returned _ }

  // A failure says that the polygon may have been saved just when the commit has been tried.
  claim if fails { (fails MaybeSaved(_)) == io.Folder.rename called }

  // A commit replaces any journal, so one that was left behind has to be applied first.
  claim before Draft.start(place, _, _) {
    any journal.open(opened, _) returned found {
      opened == place and (found is none or Journal.apply returned _)
    }
  }

  // A polygon with a corner off the map is refused, and no other is taken for one.
  claim before painting.paint(_, side, _, _) { is_on_map(polygon, side) }
  claim if fails OffTheMap(_) {
    any open_locked returned map { not is_on_map(polygon, map.header.side) }
  }

  // What's committed is this polygon, and the count is the one for it.
  claim before Store.commit_polygon(_, place, drawn, given) {
    io.Folder.open_to_edit(path) returned place and drawn == polygon and given == cover
  }

  claim if succeeds { Store.commit_polygon returned result.changed_cells }

  expect_map(path)
  folder = io.Folder.open_to_edit(path)
  held = turns.lock_to_paint(folder, folder.open_to_write(pages_name, create: false))
  target = folder.open_to_write(pages_name, create: false)
  apply_journal(folder, target)

  map = open_locked(folder, held)
  map.check_corners(polygon)
  changed_cells = map.commit_polygon(folder, polygon, cover) catch e {
    // This only gives the room back sooner, since the next paint discards the draft too.
    journal.discard_draft(folder) catch _ {}
    fail e
  }

  apply_journal(folder, target) catch e {
    if e is io.Error(delay) { return Painted { changed_cells, delay } }
    fail MaybeSaved { cause: "{e}" }  // The journal didn't read back as it was written.
  }

  Painted { changed_cells, delay: none }
}

// Returns the number of cells that changed.
fn Store.commit_polygon(self, folder: io.Folder, polygon: Polygon, cover: Cover) -> Int {
  // The root that's committed is the map's own, with the polygon painted on it.
  claim if succeeds { Transaction.commit returned _ }
  claim before Transaction.commit(_, _, committed) {
    painting.paint(@header.root, @header.side, polygon, cover) returned committed
  }

  // The count is of the cells inside the polygon that had another cover.
  claim every shelf: Shelf {
    if succeeds and @is_read_from(shelf) {
      result
        == painting.count_changes(shelf, @header.root, Square.whole(@header.side), polygon, cover)
    }
  }

  Header { side, root, .. } = @header
  var change = Transaction(@header, Draft.start(folder, pages_name, @header))
  painted = with Pages = self, PageChanges = edit change {
    painting.paint(root, side, polygon, cover)
  }

  change.commit(folder, painted)
  prove every shelf: Shelf {
    if @is_read_from(shelf) {
      painted.area_of(side, cover) - root.area_of(side, cover)
        == painting.count_changes(shelf, root, Square.whole(@header.side), polygon, cover)
    }
  } by {
    painting.area_grows_by_changes(shelf, root, painted, Square.whole(@header.side), polygon, cover)
  }

  painted.areas(side).of(cover) - root.areas(side).of(cover)
}

fn apply_journal(folder: io.Folder, target: io.File) {
  if journal.open(folder, target) is some(committed) { committed.apply(folder, target) }
}
