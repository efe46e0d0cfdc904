// The first bytes of page 0, from which everything else in the file is found.
//
// They're the signature, the page size, the map's side, the number of pages, the free list's first
// page (numbered 0 if there's none) and the root, and then zeros up to a checksum of all that.
import crc
import cursor { Cursor }
import ./encoding { Malformed }
import ./grid { Side }
import ./pages { Damaged, PageSize }
import ./tree { PageRef, Tree }

pub const header_bytes = 256
const checksum_at = header_bytes - 4

// The last character is the format's version.
const signature = "LandQT01"

pub type PageCount = u32 where it >= 1

pub data Header {
  page_size: PageSize,
  side: Side,
  page_count: PageCount = 1,  // including page 0
  free_list: PageRef? = none,
  root: Tree,
} where root is :leaf(_) or (root is :link(link) and link.side == side)

// The file is something else, or is in another version of the format.
pub data NotAMap {}

// Returns the whole of page 0.
pub fn Header.encode(self) -> List<u8> {
  var page = copy signature.bytes
  page.put_le32(u32(@page_size))
  page.put_le32(u32(@side))
  page.put_le32(@page_count)
  encoding.put_optional_page_ref(edit page, @free_list)
  encoding.put_root(edit page, @root)
  checksum = pages.seal(edit page, checksum_at)
  page.put_le32(checksum)
  page.grow_to(@page_size, 0)
  page
}

pub fn decode(page: [u8]) -> Header {
  if not page.starts_with(signature) { fail NotAMap {} }
  checksum = page.le32(checksum_at) else fail Damaged { page: 0, problem: :missing }
  if checksum != crc.crc32c(0, page[..checksum_at]) {
    fail Damaged { page: 0, problem: :wrong_checksum }
  }

  var input = cursor.new(page[signature.size..checksum_at])
  read_fields(edit input) catch _ { fail Damaged { page: 0, problem: :malformed } }
}

fn read_fields(edit input: Cursor) -> Header {
  page_size = PageSize.of(input.le32()) else fail Malformed {}
  side = Side.of(input.le32()) else fail Malformed {}
  page_count = PageCount.of(input.le32()) else fail Malformed {}
  free_list = encoding.read_optional_page_ref(edit input)
  root = encoding.read_root(edit input, side)
  if root is :split(_) { fail Malformed {} }
  Header { page_size, side, page_count, free_list, root }
}
