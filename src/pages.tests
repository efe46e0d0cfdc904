import ./cover { Areas }
import ./memory_pages { MemoryPages }

with Pages, PageChanges = MemoryPages {}

fn sample() -> Quad {
  joined = tree.join(8, [:leaf(:meadow), :leaf(:meadow), :leaf(:wetland), :leaf(:scrub)])
  :split(quad) = joined else panic("it has three covers")
  quad.value
}

test "a saved Quad loads the same" {
  link = save(sample())
  expect link.areas == Areas { meadow: 32, wetland: 16, scrub: 16 }
  expect load(link) == sample()
}

test "a change to any byte of a page is noticed" {
  link = save(sample())
  at = each(0..256)
  Pages.used[1][at] ^= 1
  expect load(link) fails Damaged { page: 1, problem: :wrong_checksum }
}

test "a page has to have the areas of its link" {
  link = Link { ..save(sample()), areas: Areas { meadow: 32, wetland: 32 } }
  expect load(link) fails Damaged { page: 1, problem: :wrong_areas }
}
