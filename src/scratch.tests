test "a query's own pages never take the number of one of the map's" {
  var scratch = Scratch(Header { page_size: 256, side: 8, page_count: 3, root: :leaf(:meadow) })
  (first, second) = with PageChanges = edit scratch { (PageChanges.add("a"), PageChanges.add("b")) }
  expect (first, second) == (3, 4)
  expect scratch.page(first) == "a".bytes and scratch.page(second) == "b".bytes
  for number in 0..3 { expect scratch.page(u32(number)) is none }
}
