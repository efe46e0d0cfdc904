// One change to a map's pages, which all goes to the journal.
//
// Reads still see the map as it was. That's enough, because painting never loads a page that it has
// saved or freed.
import io
import ./free_list { FreeList }
import ./header { Header, PageCount }
import ./journal { Draft }
import ./pages { MapFull, PageChanges, PageSize }
import ./tree { Tree }

pub type Transaction { header: Header, free: FreeList, draft: Draft }

pub fn Transaction.new(header: Header, take draft: Draft) -> Transaction {
  Transaction { header, free: FreeList.new(header.free_list), draft }
}

pub Transaction is PageChanges {
  fn page_size(self) -> PageSize { @header.page_size }

  fn add(edit self, bytes: [u8]) -> u32 {
    number = @free.pop() else @grow()
    @draft.add(number, bytes)
    number
  }

  fn free(edit self, number: u32) { @free.push(number) }
}

fn Transaction.grow(edit self) -> u32 {
  // The page is a new one at the end of the file, so its number can't be in use.
  claim fails == (old @header.page_count == u32.max_value())
  claim if succeeds {
    result == old @header.page_count and @header.page_count == result + 1
  }

  number = @header.page_count
  @header.page_count = PageCount.of(Int(number) + 1) else fail MapFull {}
  number
}

pub fn Transaction.commit(take self, folder: io.Folder, take root: Tree) {
  claim if succeeds { Draft.commit returned _ }

  // The journal's last page is a header that has this root, for a map of the same side.
  claim before Draft.commit(_, _) {
    last Header.encode(written) returned page
      and written.root == root
      and written.side == @header.side
      and last Draft.add(_, number, added) returned _
      and number == 0
      and added == page
  }

  var draft = take @draft
  free_list = (take @free).save(@header.page_size, (number, bytes) => draft.add(number, bytes))
  draft.add(0, Header { ..@header, free_list, root }.encode())
  draft.commit(folder)
}
