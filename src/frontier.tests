import random

const side = 16

// Passes the square whole or by quarters, and labels most pieces. `labels` has every cell's.
fn sweep(
  edit frontier: Frontier,
  square: Square,
  edit labels: Map<(Int, Int), Size>,
  edit rng: random.Rng,
) {
  if square.side > 1 and rng.below(4) > 0 {
    for at in 0..4 {
      sweep(edit frontier, square.quarter(at), edit labels, edit rng)
    }

    return
  }

  var beside = Set<Size>(), taken = Set<Size>()
  for along in 0..square.side {
    for cell in [(square.x + along, square.y - 1), (square.x - 1, square.y + along)] {
      if labels.get(cell) is some(label) { beside.add(label) }
    }
  }

  frontier.move_to(square)
  while frontier.take_label() is some(label) { taken.add(label) }
  expect taken == beside

  if rng.below(4) == 0 { return }
  label = labels.size
  frontier.put_label(label)
  for y in square.y..square.y + square.side {
    for x in square.x..square.x + square.side { labels[(x, y)] = label }
  }
}

test "a square gets just the labels of the cells to its north and west" (seed: u16) {
  var frontier = Frontier.new(), labels = Map<(Int, Int), Size>(), rng = random.new(seed)
  sweep(edit frontier, Square.whole(side), edit labels, edit rng)
}
