// Pages in memory, for the tests of the tree. They're as small as pages can be, so that a small map
// takes several.
import ./pages { Damaged, PageChanges, PageSize, Pages }

pub data MemoryPages { used: Map<u32, List<u8>> = Map() }

pub MemoryPages is Pages {
  fn read(self, number: u32) -> List<u8> {
    @used.get(number) else fail Damaged { page: number, problem: :missing }
  }
}

pub MemoryPages is PageChanges {
  fn page_size(self) -> PageSize { 256 }

  fn add(edit self, bytes: [u8]) -> u32 {
    var number: u32 = 1
    while @used.has(number) { number += 1 }
    @used[number] = bytes
    number
  }

  fn free(edit self, number: u32) { _ = @used.swap_remove(number) else panic("freed twice") }
}
