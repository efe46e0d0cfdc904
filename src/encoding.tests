fn decode(bytes: [u8], side: Side) -> Tree {
  var input = cursor.new(bytes)
  read_root(edit input, side)
}

type Choice = leaf(Cover) | split | link(PageRef)

// Builds a tree from the top down, and takes a choice for each node.
fn grow(edit choices: List<Choice>, side: Side) -> Tree {
  match choices.pop() else :leaf(:meadow) {
    :leaf(cover) => :leaf(cover)
    _ if side == 1 => :leaf(:scrub)
    :link(page) => {
      :link(Box.of(Link { page, side, areas: Areas { woodland: side * side - 1, scrub: 1 } }))
    }
    :split => {
      half = side / 2
      tree.join(side, [
        grow(edit choices, half),
        grow(edit choices, half),
        grow(edit choices, half),
        grow(edit choices, half),
      ])
    }
  }
}

test "a tree reads back the same, and takes the room that it says" (choices: List<Choice>) {
  side = each(4, 64, 1 << 30)
  var left = choices + [:split, :split], out = List<u8>()
  root = grow(edit left, side)
  put_root(edit out, root)
  expect out.size == 1 + root.bytes()
  expect decode(out, side) == root
}

test "the format stays as it is" {
  corner = tree.join(2, [:leaf(:meadow), :leaf(:woodland), :leaf(:wetland), :leaf(:scrub)])
  areas = Areas { meadow: 1, scrub: 3 }
  link = Link { page: PageRef { number: 7, checksum: 9 }, side: 2, areas }
  bytes = concat([
    [14, 0xe1, 0x2f, 0x10, 0x32],
    [7, 0, 0, 0, 9, 0, 0, 0],
    u64(1).le_bytes(),
    [0; 16],
    u64(3).le_bytes(),
  ])
  expect decode(bytes, 4)
    == tree.join(4, [:leaf(:woodland), corner, :link(Box.of(link)), :leaf(:wetland)])
}

test "what isn't a merged tree is refused" {
  expect decode([14, 0x11, 0x11], 2) fails Malformed {}
  expect decode([14, 0x10, 0x11], 1) fails Malformed {}
  expect decode([4], 2) fails Malformed {}
  expect decode(concat([[15], [0; 40]]), 2) fails Malformed {}
  expect decode(concat([[15], [255; 40]]), 2) fails Malformed {}
  expect decode([14, 0x10], 2) fails cursor.Error { .. }
}
