// The pages that the tree doesn't use. They're listed on a chain of list pages, which are free too.
// A list page has a reference to the next one, a count, and that many page numbers.
import cursor { Cursor }
import ./encoding
import ./pages { Damaged, PageSize }
import ./tree { PageRef }

const list_header_bytes = 12

// The chain is read only as far as it's needed, so a long one doesn't slow down a small change.
pub type FreeList { in_hand: List<u32> = [], unread: PageRef? }

pub fn FreeList.new(first: PageRef?) -> FreeList { FreeList { unread: first } }

pub fn FreeList.push(edit self, number: u32) { @in_hand.push(number) }

pub fn FreeList.pop(edit self) -> u32? {
  // A list page is only trusted if it has the checksum that the chain keeps for it.
  claim if succeeds and (old @in_hand).is_empty() and old @unread is some(page) {
    pages.read_checked(page) returned _
  }

  if @in_hand.is_empty() and @unread is some(page) {
    bytes = pages.read_checked(page)
    @in_hand.push(page.number)
    var input = cursor.new(bytes)
    @read_list_page(edit input) catch _ { fail Damaged { page: page.number, problem: :malformed } }
  }

  @in_hand.pop()
}

fn FreeList.read_list_page(edit self, edit input: Cursor) {
  @unread = encoding.read_optional_page_ref(edit input)
  count = input.le32()
  for _ in 0..count { @in_hand.push(input.le32()) }
}

// Writes the pages in hand to the front of the chain, and returns where that now starts.
pub fn FreeList.save<E>(take self, size: PageSize, write: fn(u32, [u8]) fails E) -> PageRef? {
  FreeList { in_hand, unread } = take self
  var left = in_hand, first = unread
  while left.pop() is some(number) {
    listed = left.split_off(max(left.size - (size - list_header_bytes) / 4, 0))
    var bytes = List<u8>()
    encoding.put_optional_page_ref(edit bytes, first)
    bytes.put_le32(u32(listed.size))
    for entry in listed { bytes.put_le32(entry) }
    first = PageRef { number, checksum: pages.seal(edit bytes, size) }
    write(number, bytes)
  }

  first
}
