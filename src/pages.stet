// Moves Quads to and from numbered pages, and checks each page that it reads.
import crc
import cursor
import io
import ./encoding
import ./tree { Link, PageRef, Quad }

// The smallest page has room for a Quad with four Links, so any tree can be cut to fit.
pub type PageSize = Int
  where 256 <= it <= 65536 and it.is_power_of_two(), "must be a power of two, from 256 to 65536"

pub port Pages {
  read(number: u32) -> List<u8> fails io.Error | Damaged
}

pub port PageChanges {
  page_size() readonly -> PageSize

  // Finds a place for a whole page, and returns its number.
  add(bytes: [u8]) -> u32 fails io.Error | Damaged | MapFull
  free(number: u32)
}

// Every page number is in use.
pub data MapFull {}

pub data Damaged { page: u32, problem: Problem }

pub Damaged is Shown {
  fn text(self) -> Text { "the map is damaged: page {@page} {@problem.description}" }
}

pub table Problem | description: LogLine {
  missing         | "is missing"
  wrong_checksum  | "has the wrong checksum"
  malformed       | "isn't laid out as it should be"
  wrong_areas     | "doesn't have the areas that its parent records"
  lost            | "is neither in the tree nor free"
  used_twice      | "is used twice"
}

pub fn read_checked(page: PageRef) -> List<u8> {
  claim if succeeds { crc.crc32c(0, result) == page.checksum }

  bytes = Pages.read(page.number)
  if crc.crc32c(0, bytes) != page.checksum {
    fail Damaged { page: page.number, problem: :wrong_checksum }
  }

  bytes
}

// Pads the contents with zeros, and returns their checksum.
pub fn seal(edit contents: List<u8>, size: Size) -> u32 {
  require contents.size <= size

  contents.grow_to(size, 0)
  crc.crc32c(0, contents)
}

pub fn load(link: Link) -> Quad {
  claim if succeeds { read_checked(link.page) returned _ }
  claim if succeeds { result.side == link.side and result.areas() == link.areas }

  bytes = read_checked(link.page)
  var input = cursor.new(bytes)
  quad = encoding.read_quad(edit input, link.side) catch _ {
    fail Damaged { page: link.page.number, problem: :malformed }
  }

  if quad.areas() != link.areas {
    fail Damaged { page: link.page.number, problem: :wrong_areas }
  }

  quad
}

// Puts the Quad on a new page.
pub fn save(quad: Quad) -> Link {
  claim if succeeds { result.side == quad.side and result.areas == quad.areas() }

  var bytes = List<u8>()
  encoding.put_quad(edit bytes, quad)
  checksum = seal(edit bytes, PageChanges.page_size())
  number = PageChanges.add(bytes)
  Link { page: PageRef { number, checksum }, side: quad.side, areas: quad.areas() }
}
