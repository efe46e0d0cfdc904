// How trees are written on pages. Numbers are little-endian.
//
// A Quad is two bytes, with a four-bit code for each quarter, followed by each quarter that isn't a
// leaf. A Link is its page's number and checksum, and then its four areas.
must only panic explicitly

import cursor { Cursor }
import ./cover { Areas, Cover }
import ./grid { Side }
import ./tree { Link, PageRef, Quad, Tree }

// The codes below these are leaves, by their cover's position.
const split_code = 14
const link_code = 15

// The bytes aren't a tree, or they have four equal quarters that should have been merged.
pub data Malformed {}

pub fn put_quad(edit out: List<u8>, quad: Quad) {
  quarters = quad.quarters
  out.push(code_of(quarters[0]) | (code_of(quarters[1]) << 4))
  out.push(code_of(quarters[2]) | (code_of(quarters[3]) << 4))
  for quarter in quarters { put_body(edit out, quarter) }
}

// Writes a tree that has no parent, so its code takes a byte of its own.
pub fn put_root(edit out: List<u8>, root: Tree) {
  out.push(code_of(root))
  put_body(edit out, root)
}

// Nothing refers to page 0, so that number stands for none.
pub fn put_optional_page_ref(edit out: List<u8>, page: PageRef?) {
  put_page_ref(edit out, page else PageRef { number: 0, checksum: 0 })
}

fn put_page_ref(edit out: List<u8>, page: PageRef) {
  out.put_le32(page.number)
  out.put_le32(page.checksum)
}

fn code_of(node: Tree) -> u8 {
  claim result < 16

  match node {
    :leaf(cover) => u8(Int(cover))
    :split(_) => split_code
    :link(_) => link_code
  }
}

fn put_body(edit out: List<u8>, node: Tree) {
  match node {
    :leaf(_) => {}
    :split(quad) => put_quad(edit out, quad.value)
    :link(link) => {
      put_page_ref(edit out, link.page)
      for cover in Cover.all { out.put_le64(u64(link.areas.of(cover))) }
    }
  }
}

pub fn read_quad(edit input: Cursor, side: Side) -> Quad {
  claim if succeeds { result.side == side }

  :split(quad) = read_body(edit input, split_code, side) else fail Malformed {}
  take quad.value
}

pub fn read_root(edit input: Cursor, side: Side) -> Tree {
  claim if succeeds { result.fits(side) }

  code = input.u8()
  read_body(edit input, code, side)
}

pub fn read_optional_page_ref(edit input: Cursor) -> PageRef? {
  page = read_page_ref(edit input)
  if page.number == 0 { none } else { page }
}

fn read_page_ref(edit input: Cursor) -> PageRef {
  PageRef { number: input.le32(), checksum: input.le32() }
}

fn read_body(edit input: Cursor, code: u8, side: Side) -> Tree {
  claim if succeeds { result.fits(side) }

  if Cover.all.get(code) is some(cover) { return :leaf(cover) }
  if code == link_code { return :link(Box.of(read_link(edit input, side))) }
  if code != split_code or side == 1 { fail Malformed {} }

  (north, south) = (input.u8(), input.u8())
  half = side / 2
  joined = tree.join(side, [
    read_body(edit input, north & 15, half),
    read_body(edit input, north >> 4, half),
    read_body(edit input, south & 15, half),
    read_body(edit input, south >> 4, half),
  ])
  if joined is :leaf(_) { fail Malformed {} }
  joined
}

fn read_link(edit input: Cursor, side: Side) -> Link {
  page = read_page_ref(edit input)
  areas = Areas {
    meadow: read_area(edit input),
    woodland: read_area(edit input),
    wetland: read_area(edit input),
    scrub: read_area(edit input),
  }

  if not tree.is_mixture(areas, side) { fail Malformed {} }
  Link { page, side, areas }
}

fn read_area(edit input: Cursor) -> Int { Int.of(input.le64()) else fail Malformed {} }
