import ./memory_pages { MemoryPages }
import ./pages { Pages }

with Pages = MemoryPages {}

// A list page of this size holds 61 numbers, so a step can cross several.
type Step = free(u8) | use(u8) | save

test "each freed page is given out once, across saves" (steps: List<Step>) {
  var list = FreeList.new(none), expected = Set<u32>(), next: u32 = 1
  for step in [Step.free(62), :save, :free(63), :save] + steps {
    match step {
      :free(count) => for _ in 0..count {
        list.push(next)
        expected.add(next)
        next += 1
      }
      :use(count) => for _ in 0..count {
        number = list.pop() else break
        expect expected.has(number)
        _ = expected.swap_remove(number)
        Pages.used[number] = List.filled(256, u8(0xff))  // Its new user writes over it.
      }
      :save => {
        var written = Map<u32, List<u8>>()
        list = FreeList.new(list.save(256, (number, bytes) => written.put(number, bytes)))
        for number, bytes in written { Pages.used[number] = bytes }
      }
    }
  }

  var left = List<u32>()
  while list.pop() is some(number) { left.push(number) }
  expect left.sorted() == expected.keys().sorted()
}

test "a change to any byte of a list page is noticed before a page is given out" {
  var list = FreeList.new(none), page = List<u8>()
  for number in [u32(7), 8, 9] { list.push(number) }
  list = FreeList.new(list.save(256, (_, bytes) => page.extend(bytes)))
  at = each(0..256)
  page[at] ^= 1
  Pages.used[9] = page
  expect list.pop() fails Damaged { page: 9, problem: :wrong_checksum }
}

test "the layout stays as it is" {
  var list = FreeList.new(PageRef { number: 3, checksum: 77 }), written = Map<u32, List<u8>>()
  for number in [u32(7), 8, 9] { list.push(number) }
  first = list.save(256, (number, bytes) => written.put(number, bytes))
  page = concat([
    [3, 0, 0, 0, 77, 0, 0, 0],  // the next list page
    [2, 0, 0, 0],               // the count
    [7, 0, 0, 0, 8, 0, 0, 0],
    [0; 236],
  ])
  expect first == PageRef { number: 9, checksum: 0xd578f1ce }
  expect written.size == 1 and written[9] == page
}
