// The journals that earlier versions left behind, which still have to open. Nothing writes them.
//
// They're called unsigned, since they have no signature. They begin with the page size, which can't
// be mistaken for one. Their body is laid out as today's is, except that the first version's
// doesn't have the old header. They end with a CRC-32C, which misses a header that's been replaced
// by another, so the new header is checked against the pages.
part of journal

const unsigned_checksum_bytes = 4

fn open_unsigned(take file: io.File, target: io.File) -> Journal {
  end = file.size() - unsigned_checksum_bytes
  var checksum: u32 = 0
  journal = read_body(file, 0, end, bytes => checksum = crc.crc32c(checksum, bytes))
  stored = read_part(journal.file, end, unsigned_checksum_bytes)
  if stored != checksum.le_bytes() { fail DamagedJournal {} }

  // The new header helps to say what file the journal is for, so it has to be checked first, or
  // damage could be reported as another copy's journal.
  if not journal.has_own_header() { fail DamagedJournal {} }
  if not (journal.is_for(target) or journal.is_first_version_for(target)) { fail ForeignJournal {} }

  // This reads the file, so it comes last, or another copy's journal could be reported as damage.
  if not journal.has_own_free_list(target) { fail DamagedJournal {} }
  journal
}

// With no old header, it only knows its file by the size and the number of its pages.
fn Journal.is_first_version_for(self, target: io.File) -> Bool {
  @header_positions.size == 1
    and intact_header(target) is some(found)
    and found.page_size == @page_size
    and found.page_count == @old_page_count
}

// Whether the new header could have come from the same change as the rest.
fn Journal.has_own_header(self) -> Bool {
  // The first version's one header stands for both.
  after = @header_at(@header_positions.last())
  before = @header_at(@header_positions.first())
  if after.side != before.side or after.page_size != @page_size { return false }

  // The file grows by just the pages that are written.
  numbers = @positions.keys().filter(number => number != 0)
  if after.page_count != max(@old_page_count, Int(numbers.max() else 0) + 1) { return false }

  // A change that writes no page can only give a uniform map another cover.
  written_last = numbers.max_by(number => @positions[number]) else {
    is_uniform = before.root is :leaf(_) and after.root is :leaf(_)
    return after == before or (is_uniform and after.free_list == before.free_list)
  }

  // Any other writes the root's page, if it has one, and then any new pages of the free list.
  if after.root is :link(link) {
    if not is_page(link.page, @page(link.page.number)) { return false }
    if link.page.number == written_last { return true }
  }

  after.free_list is some(first)
    and first.number == written_last
    and is_page(first, @page(written_last))
}

// The free list may start on a page that the change left alone, which only the map's file has.
fn Journal.has_own_free_list(self, target: io.File) -> Bool {
  first = @header_at(@header_positions.last()).free_list else return true
  is_page(first, @page(first.number) else target.read_exact(first.number * @page_size, @page_size))
}

fn Journal.header_at(self, at: Int?) -> Header {
  page = read_part(@file, at else fail DamagedJournal {}, @page_size)
  header.decode(page) catch _ { fail DamagedJournal {} }
}

fn is_page(page: PageRef, contents: List<u8>?) -> Bool {
  contents is some(bytes) and crc.crc32c(0, bytes) == page.checksum
}
