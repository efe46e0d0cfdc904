import ./memory_pages { MemoryPages }
import ./model { points }
import ./pages { PageChanges, Pages }
import ./painting

with Pages, PageChanges = MemoryPages {}

test "each page has to be in the tree or free, and not both" {
  root = painting.paint(:leaf(:meadow), 4, [points([(0, 0), (1, 0), (1, 1), (0, 1)])], :scrub)
  header = Header { page_size: 256, side: 4, page_count: 2, root }
  expect run(header) == Summary { side: 4, squares: 7, tree_pages: 1 }
  expect run(Header { ..header, page_count: 3 }) fails Damaged { page: 2, problem: :lost }
  expect run(Header { ..header, page_count: 1 }) fails Damaged { page: 1, problem: :missing }

  var free = FreeList.new(none)
  free.push(1)
  free.push(2)
  free_list = free.save(256, (number, bytes) => { expect PageChanges.add(bytes) == number })
  expect run(Header { ..header, page_count: 3, free_list }) fails Damaged {
    page: 1,
    problem: :used_twice,
  }
}
