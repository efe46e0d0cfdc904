import ./cover { Areas }
import ./tree { Link }

test "a header reads back, unless any byte of it has changed" {
  free_list = PageRef { number: 3, checksum: 77 }
  header = Header { page_size: 512, side: 1 << 30, page_count: 9, free_list, root: :leaf(:scrub) }
  var page = header.encode()
  expect page.size == 512 and decode(page) == header

  at = each(0..header_bytes)
  page[at] ^= 4
  if at < 8 {
    expect decode(page) fails NotAMap {}
  } else {
    expect decode(page) fails Damaged { page: 0, problem: :wrong_checksum }
  }
}

test "a header that's cut short, or has an impossible field, is damaged" {
  var page = Header { page_size: 256, side: 1, root: :leaf(:scrub) }.encode()
  expect decode(page[..255]) fails Damaged { page: 0, problem: :missing }

  // The page size, the side, the number of pages and the root, each with a checksum to match.
  (at, byte) = each((9, 3), (12, 3), (16, 0), (28, 4))
  page[at] = u8(byte)
  page.truncate(checksum_at)
  page.put_le32(crc.crc32c(0, page))
  expect decode(page) fails Damaged { page: 0, problem: :malformed }
}

test "the layout stays as it is" {
  areas = Areas { meadow: 1, woodland: 2, wetland: 3, scrub: 10 }
  root = Tree.link(Box.of(Link { page: PageRef { number: 5, checksum: 88 }, side: 4, areas }))
  free_list = PageRef { number: 3, checksum: 77 }
  header = Header { page_size: 512, side: 4, page_count: 9, free_list, root }
  page = concat([
    "LandQT01",
    [0, 2, 0, 0],                   // the page size
    [4, 0, 0, 0],                   // the side
    [9, 0, 0, 0],                   // the number of pages
    [3, 0, 0, 0, 77, 0, 0, 0],      // the free list
    [15, 5, 0, 0, 0, 88, 0, 0, 0],  // the root, and then its areas
    u64(1).le_bytes(),
    u64(2).le_bytes(),
    u64(3).le_bytes(),
    u64(10).le_bytes(),
    [0; 183],
    u32(0x0ba80285).le_bytes(),
    [0; 256],
  ])
  expect header.encode() == page and decode(page) == header
}
