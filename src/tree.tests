test "quarters are merged just when all four have the same cover" {
  (a, b, c, d) = (each(Cover.all), each(Cover.all), each(Cover.all), each(Cover.all))
  tree = join(2, [:leaf(a), :leaf(b), :leaf(c), :leaf(d)])
  expect (tree == :leaf(a)) == (Set.of([a, b, c, d]).size == 1)
  expect tree.areas(2).of(a) == [a, b, c, d].count(cover => cover == a)
}

test "a square's areas and size include its links and its deeper quarters" {
  corner = join(2, [:leaf(:scrub), :leaf(:meadow), :leaf(:meadow), :leaf(:meadow)])
  page = PageRef { number: 1, checksum: 0 }
  link = Link { page, side: 2, areas: Areas { wetland: 3, scrub: 1 } }
  tree = join(4, [corner, :link(Box.of(link)), :leaf(:woodland), :leaf(:meadow)])
  expect tree.areas(4) == Areas { meadow: 7, woodland: 4, wetland: 3, scrub: 2 }
  expect tree.bytes() == 44
}

test "a link can't stand for a square of one cover, or have the wrong total" {
  expect is_mixture(Areas { meadow: 15, scrub: 1 }, 4)
  expect not is_mixture(Areas { meadow: 16 }, 4)
  expect not is_mixture(Areas { meadow: 14, scrub: 1 }, 4)
  expect not is_mixture(Areas { meadow: 15, wetland: 2, scrub: -1 }, 4)
}
