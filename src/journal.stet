// The redo journal, which makes a change to many pages happen whole or not at all.
//
// A change's pages go to `journal.draft`, and the map's own file isn't touched. Renaming the synced
// draft to `journal` is the commit. So a draft means nothing, and a journal is always complete, and
// one that doesn't match its checksum is damage and never a torn write. The journal's pages are
// then copied into place, which can be done any number of times, and it's removed.
//
// A journal has a signature, a body, and then a CRC-64 of both. The body has the page size and the
// number of pages before the change, and then each page after its number. Those numbers take four
// bytes. Page 0 comes twice: first as it was, which says what file the journal is for, and last as
// it's to be.
//
// The checksum mustn't be the pages' CRC-32C. A header ends with its own, and all bytes that do so
// have the same one, so it can't tell one header from another.
part journal/earlier_versions

import crc
import io
import ./header { Header, header_bytes }
import ./pages { Damaged, PageSize }
import ./tree { PageRef }

const signature = "LandQJ02"

const number_bytes = 4
const opening_bytes = 2 * number_bytes
const checksum_bytes = 8
const buffer_bytes = 1 << 18

pub data DamagedJournal {}

pub DamagedJournal is Shown {
  fn text(self) -> Text { "the map is damaged: its journal has the wrong checksum" }
}

// The journal was written for another map, or for another version of this one.
pub data ForeignJournal {}

pub ForeignJournal is Shown {
  fn text(self) -> Text {
    "the journal is for another copy of the map: to keep the file pages, remove the journal"
  }
}

// Something failed once the commit had been tried, so the change may count.
pub data MaybeSaved { cause: Text }

const draft_name = "journal.draft"
pub const file_name = "journal"

pub type Draft { file: io.File, unwritten: List<u8>, checksum: u64 = 0 }

// Starts a change to the file `beside`, which has this header. The draft gets its permissions.
pub fn Draft.start(folder: io.Folder, beside: Str, old_header: Header) -> Draft {
  discard_draft(folder)
  var opening = copy signature.bytes
  opening.put_le32(u32(old_header.page_size))
  opening.put_le32(old_header.page_count)
  file = folder.create_new(draft_name, replacing: beside)
  var draft = Draft { file, unwritten: opening }
  draft.add(0, old_header.encode())
  draft
}

pub fn discard_draft(folder: io.Folder) { folder.remove(draft_name, durable: false) }

pub fn Draft.add(edit self, number: u32, page: [u8]) {
  @unwritten.put_le32(number)
  @unwritten.extend(page)
  if @unwritten.size >= buffer_bytes {
    @file.add(@unwritten)
    @checksum = crc.crc64(@checksum, @unwritten)
    @unwritten.clear()
  }
}

// Once this returns, the change survives a power cut.
pub fn Draft.commit(take self, folder: io.Folder) {
  claim before io.Folder.rename(_, _, _, _, _) { io.File.sync returned _ }
  claim if succeeds {
    io.Folder.rename(from: draft_name, to: file_name, durable: true) returned _
  }

  @unwritten.put_le64(crc.crc64(@checksum, @unwritten))
  @file.add(@unwritten)
  @file.sync()
  (take @file).close()

  // A rename that fails may still have happened, as it has if only the sync after it fails.
  folder.rename(draft_name, file_name) catch e { fail MaybeSaved { cause: "{e}" } }
}

// A committed change, which may or may not have reached the map's file.
pub type Journal {
  file: io.File,
  page_size: PageSize,
  old_page_count: u32,
  positions: Map<u32, Int>,     // where each page's new contents are in the journal
  header_positions: List<Int>,  // where each copy of page 0 is, the old one first
}

// Checks the whole journal, and that it's for the file `target`. Returns none if there isn't one.
pub fn open(folder: io.Folder, target: io.File) -> Journal? {
  file = folder.open(file_name) catch io.Error { reason: :missing, .. } { return none }
  if read_part(file, 0, signature.size) != signature.bytes { return open_unsigned(file, target) }

  end = file.size() - checksum_bytes
  var checksum = crc.crc64(0, signature)
  journal = read_body(file, signature.size, end, bytes => checksum = crc.crc64(checksum, bytes))
  if read_part(journal.file, end, checksum_bytes) != checksum.le_bytes() { fail DamagedJournal {} }
  if not journal.is_for(target) { fail ForeignJournal {} }
  journal
}

// Finds the pages in a body that runs from `start` up to `end`, and passes on all of its bytes.
fn read_body(take file: io.File, start: Int, end: Int, add_to_checksum: fn([u8])) -> Journal {
  opening = read_part(file, start, opening_bytes)
  page_size = PageSize.of(opening.load_le32(0)) else fail DamagedJournal {}
  old_page_count = opening.load_le32(number_bytes)
  add_to_checksum(opening)

  var at = start + opening_bytes, positions = Map<u32, Int>(), header_positions = List<Int>()
  while at < end {
    record = read_part(file, at, number_bytes + page_size)
    number = record.load_le32(0)
    positions[number] = at + number_bytes
    if number == 0 { header_positions.push(at + number_bytes) }
    add_to_checksum(record)
    at += record.size
  }

  if at != end { fail DamagedJournal {} }
  Journal { file, page_size, old_page_count, positions, header_positions }
}

// Whether the file has the old header or the new one. A header stands for its whole file, since
// each checksum in it covers those on the pages below.
fn Journal.is_for(self, target: io.File) -> Bool {
  // A header that isn't intact may have been torn as this journal was being applied.
  found = intact_header(target) else return true
  @header_positions.any(at => read_part(@file, at, @page_size) == found.encode())
}

fn intact_header(target: io.File) -> Header? {
  start = try target.read_exact(0, header_bytes)
  header.decode(start) catch _ { return none }
}

fn read_part(file: io.File, at: Int, size: Int) -> List<u8> {
  file.read_exact(at, size) else fail DamagedJournal {}
}

// The new contents of a page, or none if the change leaves it alone.
pub fn Journal.page(self, number: u32) -> List<u8>? {
  at = try @positions.get(number)
  page = @file.read_exact(at, @page_size) else fail Damaged { page: number, problem: :missing }
  page
}

// Copies the pages into the map's file, and removes the journal.
pub fn Journal.apply(take self, folder: io.Folder, target: io.File) {
  claim before io.File.write_at(_, _, _) { io.Folder.sync returned _ }
  claim before io.Folder.remove(_, _, _) { io.File.sync returned _ }

  // Whoever committed it may have been killed before its name was durable.
  folder.sync()

  // If an earlier try's sync failed, the blocks that it added may never be saved, even if they're
  // written again. So they're cut off, and added anew.
  target.resize(@old_page_count * @page_size)
  for number, at in @positions {
    target.write_at(number * @page_size, read_part(@file, at, @page_size))
  }

  target.sync()
  folder.remove(file_name)
}
