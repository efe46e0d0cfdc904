// Pages that a query makes for itself. They stay in memory, and are numbered after the map's own.
import ./header { Header }
import ./pages { MapFull, PageChanges, PageSize }

pub type Scratch { page_size: PageSize, first_number: Int, pages: List<List<u8>> = [] }

pub fn Scratch.new(header: Header) -> Scratch {
  Scratch { page_size: header.page_size, first_number: header.page_count }
}

// Returns none for one of the map's pages.
pub fn Scratch.page(self, number: u32) -> List<u8>? { @pages.get(number - @first_number) }

pub Scratch is PageChanges {
  fn page_size(self) -> PageSize { @page_size }

  fn add(edit self, bytes: [u8]) -> u32 {
    number = u32.of(@first_number + @pages.size) else fail MapFull {}
    @pages.push(bytes)
    number
  }

  fn free(edit self, _number: u32) {}  // The map still has that page.
}
