// A map on disk. It's a folder, whose file `pages` has the header and then the other pages.
import io
import ./cover { Areas, Cover }
import ./grid { Point, Rect, Side, Square }
import ./header { Header, header_bytes }
import ./pages { Damaged, PageSize, Pages }
import ./patch { Patch }
import ./survey

// A map that's open. No other run can change it until this is dropped.
pub type Store { _lock: io.Lock, file: io.File, pub readonly header: Header }

pub data NoMap { folder: Text }
pub data OffTheMap { point: Point, side: Side }

fn pages_path(folder: Path) -> Path { "{folder}/pages" }

pub fn create(folder: Path, side: Side, cover: Cover, page_size: PageSize) {
  io.make_folders(folder)
  _lock = io.lock("{folder}/")
  io.save_new(pages_path(folder), Header { page_size, side, root: :leaf(cover) }.encode())
}

pub fn open(folder: Path) -> Store {
  if not io.exists(pages_path(folder)) { fail NoMap { folder: folder.display() } }
  lock = io.lock("{folder}/", shared: true)
  file = io.open(pages_path(folder))
  start = file.read_exact(0, header_bytes) else file.read_all()
  Store { _lock: lock, file, header: header.decode(start) }
}

Store is Pages {
  fn read(self, number: u32) -> List<u8> {
    size = @header.page_size
    @file.read_exact(number * size, size) else fail Damaged { page: number, problem: :missing }
  }
}

pub fn Store.square(self) -> Square { Square { x: 0, y: 0, side: @header.side } }

pub fn Store.areas(self, rect: Rect) -> Areas {
  @check_corner(Point { x: rect.right, y: rect.bottom })
  with Pages = self { survey.areas_in(@header.root, @square(), rect) }
}

pub fn Store.patch(self, spot: Point) -> Patch {
  if not @square().rect().has(spot.x, spot.y) { fail OffTheMap { point: spot, side: @header.side } }
  with Pages = self { patch.around(@header.root, @header.side, spot) }
}

// A corner may be on the map's far edges, where a cell can't.
fn Store.check_corner(self, point: Point) {
  side = @header.side
  if point.x > side or point.y > side { fail OffTheMap { point, side } }
}
