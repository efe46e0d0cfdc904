// Reads a whole map, to find any damage and to account for every page.
import bitset { BitSet }
import ./free_list { FreeList }
import ./grid { Side }
import ./header { Header, PageCount }
import ./pages { Damaged }
import ./tree { Tree }

pub data Summary { side: Side, squares: Int = 0, tree_pages: Int = 0, free_pages: Int = 0 }

type Audit { page_count: PageCount, seen: BitSet, summary: Summary }

pub fn run(header: Header) -> Summary {
  summary = Summary { side: header.side }
  var audit = Audit { page_count: header.page_count, seen: BitSet.of([0]), summary }
  audit.visit(header.root)

  var free = FreeList.new(header.free_list)
  while free.pop() is some(number) {
    audit.account_for(number)
    audit.summary.free_pages += 1
  }

  for number in 0..header.page_count {
    if not audit.seen.has(number) { fail Damaged { page: number, problem: :lost } }
  }

  audit.summary
}

// Loading a page checks its checksum, its areas and that its squares are merged.
fn Audit.visit(edit self, node: Tree) {
  match node {
    :leaf(_) => @summary.squares += 1
    :split(quad) => for quarter in quad.quarters { @visit(quarter) }
    :link(link) => {
      @account_for(link.page.number)
      @summary.tree_pages += 1
      for quarter in pages.load(link.value).quarters { @visit(quarter) }
    }
  }
}

fn Audit.account_for(edit self, number: u32) {
  if number >= @page_count { fail Damaged { page: number, problem: :missing } }
  if not @seen.add(number) { fail Damaged { page: number, problem: :used_twice } }
}
