import ./model

test "a hectare is 10,000 square meters" {
  expect figure(10_000, CellSize { cm: 100 }) == "1.00"
  expect figure(1, CellSize { cm: 10_000 }) == "1.00"
  expect figure(216_345_284, CellSize { cm: 10 }) == "216.35"
  expect figure(50_000 * 30_000, CellSize { cm: 10 }) == "1500.00"
}

test "a half is rounded up, and anything less is rounded down" {
  for (cells, expected) in [
    (0, "0.00"),
    (499_999, "0.00"),
    (500_000, "0.01"),
    (12_499_999, "0.12"),
    (12_500_000, "0.13"),
    (100_500_000, "1.01"),
    (999_499_999, "9.99"),
    (999_500_000, "10.00"),
  ] {
    expect figure(cells, CellSize { cm: 1 }) == expected
  }
}

test "the largest map keeps every digit" {
  expect figure(1 << 60, CellSize { cm: 1 }) == "11529215046.07"
  expect figure(1 << 60, CellSize { cm: 9999 }) == "1152690931835140652.67"
  expect figure((1 << 60) - 1, CellSize { cm: 10_000 }) == "1152921504606846975.00"
}

type Cells = Int where 0 <= it <= 1 << 60

test "any figure is the one that's worked out on paper" (cells: Cells, size: CellSize) {
  for count in [cells, (1 << 60) - cells] {
    expect figure(count, size) == model.hectares(count, size.cm)
  }
}

fn shared_figures(counts: [Int; 4], size: CellSize) -> List<Text> {
  [meadow, woodland, wetland, scrub] = counts
  Cover.all.map(cover => shared_figure(Areas { meadow, woodland, wetland, scrub }, cover, size))
}

test "the missing hundredths go to those that lost most, and then to the earlier" {
  for (cells, expected) in [
    ([12_500_000, 12_500_000, 12_500_000, 12_500_000], "0.13 0.13 0.12 0.12"),
    ([999_999, 999_999, 999_999, 999_999], "0.01 0.01 0.01 0.01"),
    ([0, 0, 0, 499_999], "0.00 0.00 0.00 0.00"),
    ([0, 200_000, 100_000, 200_000], "0.00 0.01 0.00 0.00"),
    ([600_000, 600_001, 0, 5_000_000], "0.00 0.01 0.00 0.05"),
  ] {
    expect shared_figures(cells, CellSize { cm: 1 }).join(" ") == expected
  }
}

type Quarter = Int where 0 <= it <= 1 << 58

test "any four figures are the model's" (cells: [Quarter; 4], size: CellSize) {
  [a, b, c, d] = cells
  most = 1 << 58
  for counts in [[Int(a), b, c, d], [most - a, most - b, most - c, most - d]] {
    expect shared_figures(counts, size) == model.shared_hectares(counts, size.cm)
  }
}
