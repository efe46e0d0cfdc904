import ./model

test "a hectare is 10,000 square meters" {
  expect figure(10_000, CellSize { cm: 100 }) == "1.00"
  expect figure(1, CellSize { cm: 10_000 }) == "1.00"
  expect figure(216_345_284, CellSize { cm: 10 }) == "216.35"
  expect figure(50_000 * 30_000, CellSize { cm: 10 }) == "1500.00"
}

test "a half is rounded up, and anything less is rounded down" {
  for (cells, expected) in [
    (0, "0.00"),
    (499_999, "0.00"),
    (500_000, "0.01"),
    (12_499_999, "0.12"),
    (12_500_000, "0.13"),
    (100_500_000, "1.01"),
    (999_499_999, "9.99"),
    (999_500_000, "10.00"),
  ] {
    expect figure(cells, CellSize { cm: 1 }) == expected
  }
}

test "the largest map keeps every digit" {
  expect figure(1 << 60, CellSize { cm: 1 }) == "11529215046.07"
  expect figure(1 << 60, CellSize { cm: 9999 }) == "1152690931835140652.67"
  expect figure((1 << 60) - 1, CellSize { cm: 10_000 }) == "1152921504606846975.00"
}

type Cells = Int where 0 <= it <= 1 << 60

test "any figure is the one that's worked out on paper" (cells: Cells, size: CellSize) {
  for count in [cells, (1 << 60) - cells] {
    expect figure(count, size) == model.hectares(count, size.cm)
  }
}
