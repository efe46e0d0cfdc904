// The redo journal, which makes a change to many pages happen whole or not at all.
//
// A change's pages go to `journal.draft`, and the map's own file isn't touched. Renaming the synced
// draft to `journal` is the commit. So a draft means nothing, and a journal is always complete, and
// one that doesn't match its checksum is damage and never a torn write. The journal's pages are
// then copied into place, which can be done any number of times, and it's removed.
//
// A journal has a signature, the page size and the number of pages before the change, then each
// page after its number, and then a CRC-64 of all that. The other numbers take four bytes. Page 0
// comes twice: first as it was, which says what file the journal is for, and last as it's to be.
//
// The checksum mustn't be the pages' CRC-32C. A header ends with its own, and all bytes that do so
// have the same one, so it can't tell one header from another. Unsigned journals, which earlier
// versions wrote, have that checksum and no signature, so their new header is checked by itself.
import crc
import io
import ./header { Header, header_bytes }
import ./pages { Damaged, PageSize }
import ./tree { PageRef }

// An unsigned journal begins with its page size, which can't be mistaken for this.
const signature = "LandQJ02"

const number_bytes = 4
const opening_bytes = 2 * number_bytes
const buffer_bytes = 1 << 18

pub data DamagedJournal {}

pub DamagedJournal is Shown {
  fn text(self) -> Text { "the map is damaged: its journal has the wrong checksum" }
}

// The journal was written for another map, or for another version of this one.
pub data ForeignJournal {}

pub ForeignJournal is Shown {
  fn text(self) -> Text {
    "the journal is for another copy of the map: to keep the file pages, remove the journal"
  }
}

// Something failed once the commit had been tried, so the change may count.
pub data MaybeSaved { cause: Text }

const draft_name = "journal.draft"
pub const file_name = "journal"

pub type Draft { file: io.File, unwritten: List<u8>, checksum: u64 = 0 }

// Starts a change to the file `beside`, which has this header. The draft gets its permissions.
pub fn Draft.start(folder: io.Folder, beside: Str, old_header: Header) -> Draft {
  discard_draft(folder)
  var opening = copy signature.bytes
  opening.put_le32(u32(old_header.page_size))
  opening.put_le32(old_header.page_count)
  file = folder.create_new(draft_name, replacing: beside)
  var draft = Draft { file, unwritten: opening }
  draft.add(0, old_header.encode())
  draft
}

pub fn discard_draft(folder: io.Folder) { folder.remove(draft_name, durable: false) }

pub fn Draft.add(edit self, number: u32, page: [u8]) {
  @unwritten.put_le32(number)
  @unwritten.extend(page)
  if @unwritten.size >= buffer_bytes {
    @file.add(@unwritten)
    @checksum = crc.crc64(@checksum, @unwritten)
    @unwritten.clear()
  }
}

// Once this returns, the change survives a power cut.
pub fn Draft.commit(take self, folder: io.Folder) {
  claim before io.Folder.rename(_, _, _, _, _) { io.File.sync returned _ }
  claim if succeeds {
    io.Folder.rename(from: draft_name, to: file_name, durable: true) returned _
  }

  @unwritten.put_le64(crc.crc64(@checksum, @unwritten))
  @file.add(@unwritten)
  @file.sync()
  (take @file).close()

  // A rename that fails may still have happened, as it has if only the sync after it fails.
  folder.rename(draft_name, file_name) catch e { fail MaybeSaved { cause: "{e}" } }
}

// A committed change, which may or may not have reached the map's file.
pub type Journal {
  file: io.File,
  is_signed: Bool,
  page_size: PageSize,
  old_page_count: u32,
  positions: Map<u32, Int>,  // where each page is in the journal
  old_header_at: Int?,       // The first version's journals don't have it.
}

// Checks the whole journal, and that it's for the file `target`. Returns none if there isn't one.
pub fn open(folder: io.Folder, target: io.File) -> Journal? {
  file = folder.open(file_name) catch io.Error { reason: :missing, .. } { return none }
  journal = read_journal(file)
  if not (journal.is_signed or journal.has_own_header()) { fail DamagedJournal {} }
  if not journal.is_for(target) { fail ForeignJournal {} }
  if not (journal.is_signed or journal.has_own_free_list(target)) { fail DamagedJournal {} }
  journal
}

type Checksum = signed(u64) | unsigned(u32)

fn Checksum.plus(self, bytes: [u8]) -> Checksum {
  match self {
    :signed(sum) => :signed(crc.crc64(sum, bytes))
    :unsigned(sum) => :unsigned(crc.crc32c(sum, bytes))
  }
}

fn Checksum.bytes(self) -> List<u8> {
  match self {
    :signed(sum) => concat([sum.le_bytes()])
    :unsigned(sum) => concat([sum.le_bytes()])
  }
}

fn read_journal(take file: io.File) -> Journal {
  is_signed = read_part(file, 0, signature.size) == signature.bytes
  var checksum: Checksum = if is_signed { :signed(crc.crc64(0, signature)) } else { :unsigned(0) }
  var at = if is_signed { signature.size } else { 0 }
  opening = read_part(file, at, opening_bytes)
  page_size = PageSize.of(opening.load_le32(0)) else fail DamagedJournal {}
  checksum = checksum.plus(opening)
  at += opening.size

  checksum_bytes = checksum.bytes().size
  end = file.size() - checksum_bytes
  var positions = Map<u32, Int>()
  var old_header_at: Int? = none
  while at < end {
    record = read_part(file, at, number_bytes + page_size)
    number = record.load_le32(0)
    if number == 0 { old_header_at = positions.get(0) }
    positions[number] = at + number_bytes
    checksum = checksum.plus(record)
    at += record.size
  }

  if read_part(file, at, checksum_bytes) != checksum.bytes() { fail DamagedJournal {} }
  old_page_count = opening.load_le32(number_bytes)
  Journal { file, is_signed, page_size, old_page_count, positions, old_header_at }
}

// A header stands for its whole file, since each checksum in it covers those on the pages below.
fn Journal.is_for(self, target: io.File) -> Bool {
  // A header that isn't intact may have been torn as this journal was being applied.
  start = target.read_exact(0, header_bytes) else return true
  found = header.decode(start) catch _ { return true }

  if @page(0) == found.encode() { return true }
  match @old_header_at {
    some(at) => read_part(@file, at, @page_size) == found.encode()
    none => found.page_size == @page_size and found.page_count == @old_page_count
  }
}

// An unsigned journal's checksum covers all but its headers. This says whether the new one could
// have come from the same change as the rest.
fn Journal.has_own_header(self) -> Bool {
  after = @header_at(@positions.get(0))
  before = if @old_header_at is none { after } else { @header_at(@old_header_at) }
  if after.side != before.side or after.page_size != @page_size { return false }

  // The file grows by just the pages that are written.
  numbers = @positions.keys().filter(number => number != 0)
  if after.page_count != max(@old_page_count, Int(numbers.max() else 0) + 1) { return false }

  // A change that writes no page can only give a uniform map another cover.
  last = numbers.last() else {
    is_uniform = before.root is :leaf(_) and after.root is :leaf(_)
    return after == before or (is_uniform and after.free_list == before.free_list)
  }

  // Any other writes the root's page, if it has one, and then any new pages of the free list.
  if after.root is :link(link) {
    if not is_page(link.page, @page(link.page.number)) { return false }
    if link.page.number == last { return true }
  }

  after.free_list is some(first) and first.number == last and is_page(first, @page(last))
}

// The free list may start on a page that the change left alone, which only the map's file has.
fn Journal.has_own_free_list(self, target: io.File) -> Bool {
  first = @header_at(@positions.get(0)).free_list else return true
  is_page(first, @page(first.number) else target.read_exact(first.number * @page_size, @page_size))
}

fn Journal.header_at(self, at: Int?) -> Header {
  page = read_part(@file, at else fail DamagedJournal {}, @page_size)
  header.decode(page) catch _ { fail DamagedJournal {} }
}

fn is_page(page: PageRef, contents: List<u8>?) -> Bool {
  contents is some(bytes) and crc.crc32c(0, bytes) == page.checksum
}

fn read_part(file: io.File, at: Int, size: Int) -> List<u8> {
  file.read_exact(at, size) else fail DamagedJournal {}
}

// The new contents of a page, or none if the change leaves it alone.
pub fn Journal.page(self, number: u32) -> List<u8>? {
  at = try @positions.get(number)
  page = @file.read_exact(at, @page_size) else fail Damaged { page: number, problem: :missing }
  page
}

// Copies the pages into the map's file, and removes the journal.
pub fn Journal.apply(take self, folder: io.Folder, target: io.File) {
  claim before io.File.write_at(_, _, _) { io.Folder.sync returned _ }
  claim before io.Folder.remove(_, _, _) { io.File.sync returned _ }

  // Whoever committed it may have been killed before its name was durable.
  folder.sync()

  // If an earlier try's sync failed, the blocks that it added may never be saved, even if they're
  // written again. So they're cut off, and added anew.
  target.resize(@old_page_count * @page_size)
  for number, at in @positions {
    target.write_at(number * @page_size, read_part(@file, at, @page_size))
  }

  target.sync()
  folder.remove(file_name)
}
