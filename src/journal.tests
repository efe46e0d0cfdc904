import file_details
import system { FakeDisk }

with Fs, Disk, FileInfo, FileControl = FakeDisk.new()

fn page_of(byte: u8) -> List<u8> { List.filled(256, byte) }

const old_header = Header { page_size: 256, side: 8, page_count: 2, root: :leaf(:meadow) }

fn reopen(folder: io.Folder) -> Journal? { open(folder, folder.open("pages")) }

fn map_folder() -> io.Folder { io.Folder.open_or_create("m") }

// Starts a change to a file of two pages, which replaces one and adds another.
fn draft_change(folder: io.Folder) -> Draft {
  io.save("m/pages", old_header.encode() + page_of(2))
  var draft = Draft.start(folder, "pages", old_header)
  draft.add(2, page_of(9))
  draft.add(0, page_of(7))
  draft
}

test "a change counts from its commit, and reaches the file when it's applied" {
  folder = map_folder()
  draft = draft_change(folder)
  expect reopen(folder) is none

  draft.commit(folder)
  journal = reopen(folder) else panic("it was committed")
  expect journal.page(0) == page_of(7) and journal.page(1) is none
  expect io.read("m/pages") == old_header.encode() + page_of(2)

  journal.apply(folder, io.open_to_write("m/pages"))
  expect io.read("m/pages") == page_of(7) + page_of(2) + page_of(9)
  expect io.list_names("m") == ["pages"]
}

test "a change that's larger than the buffer reads back" {
  folder = map_folder()
  var draft = draft_change(folder)
  for number in 3..3000 { draft.add(u32(number), page_of(u8(number % 251))) }
  draft.commit(folder)
  journal = reopen(folder) else panic("it was committed")
  for number in 3..3000 {
    expect journal.page(u32(number)) == page_of(u8(number % 251))
  }
}

test "a journal that's changed or cut anywhere is refused" {
  folder = map_folder()
  draft_change(folder).commit(folder)
  var bytes = io.read("m/journal")
  at = each(0..16 + 3 * 260 + 8)
  if each(true, false) { bytes[at] ^= 1 } else { bytes.truncate(at) }
  io.save("m/journal", bytes)
  expect reopen(folder) fails DamagedJournal {}
}

// A power cut can leave anything in a sector that was being written.
test "a journal still counts if the file's header was torn" {
  folder = map_folder()
  draft_change(folder).commit(folder)
  io.open_to_write("m/pages").write_at(each(0, 7, 8, 100, 255), page_of(7))
  expect reopen(folder) is not none
}

test "a change isn't committed in a folder that has taken its own folder's name" {
  folder = map_folder()
  draft = draft_change(folder)
  io.rename("m", "moved")
  io.make_folders("m")
  io.save("m/journal.draft", "half of another paint's draft")
  draft.commit(folder)
  expect io.list_names("m") == ["journal.draft"] and io.list_names("moved") == ["journal", "pages"]
}

// Whoever may read the map has to be able to read its journal, and nobody else should.
test "a journal has the permissions of the map's file" {
  folder = map_folder()
  mode = each(0o600, 0o664)
  io.save("m/pages", page_of(1))
  file_details.chmod("m/pages", mode)
  Draft.start(folder, "pages", old_header).commit(folder)
  expect file_details.metadata_of(io.open("m/journal")).mode == mode
}

test "the layout stays as it is" {
  folder = map_folder()
  draft_change(folder).commit(folder)
  expect io.read("m/journal") == concat([
    "LandQJ02",
    [0, 1, 0, 0],  // the page size
    [2, 0, 0, 0],  // the number of pages before the change
    [0, 0, 0, 0],
    old_header.encode(),
    [2, 0, 0, 0],
    page_of(9),
    [0, 0, 0, 0],
    page_of(7),
    u64(0xfb24b1ac1d81e9ff).le_bytes(),
  ])
}
