// A map on disk. It's a folder with the file `pages`, and a journal while a change is under way.
//
// Queries never write. If a journal was left behind, they read its pages in place of the file's,
// and the next paint applies it.
//
// A command opens the folder once, and finds every file through that. So if the folder is moved or
// replaced meanwhile, the command keeps to the one that it locked.
//
// This file makes and opens a map, and its parts use one.
part store/bounds, store/committing, store/queries, store/view

import io
import ./audit { Summary }
import ./census
import ./cover { Areas, Cover }
import ./grid { Point, Rect, Side, Square }
import ./ground { Shelf, count_cells, is_whole, pages_agree_with }
import ./header { Header, header_bytes }
import ./journal { Draft, Journal, MaybeSaved }
import ./labels { Extent }
import ./pages { Damaged, PageChanges, PageSize, Pages }
import ./painting
import ./patch { Patch }
import ./polygon { Polygon }
import ./reach { Land, Search, is_within }
import ./scratch { Scratch }
import ./survey
import ./transaction { Transaction }
import ./tree { Tree }
import ./turns

// A map that's open. No other run can change it until this is closed or dropped.
pub type Store { _lock: io.Lock, file: io.File, pending: Journal?, pub readonly header: Header }

pub data NoMap { folder: Text }

const pages_name = "pages"

pub fn create(path: Path, side: Side, cover: Cover, page_size: PageSize) {
  // It never replaces a file, and only makes a map where it has found no journal.
  claim never uses files except [
    files.read,
    io.Folder.open_or_create,
    io.Folder.lock,
    io.Folder.save_new,
  ]
  claim before io.Folder.save_new(place, _, _, _, _) {
    last io.Folder.exists(place, journal.file_name) returned false
  }

  folder = io.Folder.open_or_create(path)
  _lock = folder.lock()

  // A journal that's there can't be this map's.
  if folder.exists(journal.file_name) { fail folder.error(journal.file_name, :exists) }
  folder.save_new(pages_name, Header { page_size, side, root: :leaf(cover) }.encode())
}

pub fn open(path: Path) -> Store {
  expect_map(path)
  folder = io.Folder.open_to_read(path)
  open_locked(folder, turns.lock_to_query(folder, folder.open(pages_name)))
}

// Lets other runs have the map.
pub fn Store.close(take self) { _ = take self }

fn expect_map(path: Path) {
  if not io.exists("{path}/{pages_name}") { fail NoMap { folder: path.display() } }
}

fn open_locked(folder: io.Folder, take held: io.Lock) -> Store {
  file = folder.open(pages_name)
  pending = journal.open(folder, file)
  start = pending_page(pending, 0) else file.read_exact(0, header_bytes) else file.read_all()
  Store { _lock: held, file, pending, header: header.decode(start) }
}

fn pending_page(pending: Journal?, number: u32) -> List<u8>? { (try pending).page(number) }

Store is Pages {
  fn read(self, number: u32) -> List<u8> {
    if pending_page(@pending, number) is some(page) { return page }
    size = @header.page_size
    @file.read_exact(number * size, size) else fail Damaged { page: number, problem: :missing }
  }
}

// The map's whole tree is on the shelf, and so is each page that has been loaded or saved.
spec fn Store.is_read_from(self, shelf: Shelf) -> Bool {
  pages_agree_with(shelf) and is_whole(shelf, @header.root, @header.side)
}
