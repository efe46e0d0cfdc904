// Turns counts of cells into hectares, to two decimal places.
import ./grid { max_side }

type Centimeters = Int where 1 <= it <= 10_000

// The length of one cell's side.
pub data CellSize { cm: Centimeters }

pub CellSize is Shown {
  fn text(self) -> Text { "{@cm}" }
}

pub CellSize is FromText {
  misfit = "must be a whole number from 1 to 10000"

  fn read(text: Str) -> CellSize? {
    claim result?.cm
      == if text.parse_digits(10) is some(cm) and 1 <= cm <= 10_000 { cm } else { none }

    CellSize { cm: try Centimeters.of(try text.parse_digits(10)) }
  }
}

// A hundredth of a hectare is 100 square meters.
const square_cm_per_hundredth = 100 * 100 * 100

// Whether the text is digits, a point and two more digits.
spec fn has_two_places(text: [u8]) -> Bool {
  text.size >= 4 and every at in 0..text.size {
    if at == text.size - 3 { text[at] == '.' } else { '0' <= text[at] <= '9' }
  }
}

// The square centimeters that a reader takes such a figure for, at 10,000 square meters a hectare.
spec fn square_cm_read(text: [u8]) -> Int {
  require text.size >= 4

  whole = value_of_digits(text[..text.size - 3], 10)
  places = value_of_digits(text[text.size - 2..], 10)
  (whole * 10_000 + places * 100) * 100 * 100
}

pub fn figure(cells: Int, size: CellSize) -> Text {
  require cells >= 0
  spec exact = cells * size.cm * size.cm
  claim has_two_places(result)

  // It's the nearest figure, and the larger one if two are as near.
  claim exact - 500_000 < square_cm_read(result) <= exact + 500_000

  // Nobody is told of 100 square meters that aren't there, or loses as many that are.
  claim (square_cm_read(result) - exact).abs() < 100 * 10_000

  written(nearest_hundredths(square_cm(cells, size)))
}

// Whether an area loses more than another by being rounded down, or as much and is on an earlier
// line.
spec fn is_ahead(area: Int, line: Int, other: Int, other_line: Int) -> Bool {
  (lost, other_lost) = (area % 1_000_000, other % 1_000_000)
  lost > other_lost or (lost == other_lost and line < other_line)
}

// The figures for four counts, which add up to the figure for their sum.
pub fn shared_figures(cells: [Int; 4], size: CellSize) -> [Text; 4] {
  require every count in cells { 0 <= count <= max_side * max_side }
  claim every text in result { has_two_places(text) }

  // A funder who checks the sum gets the total that's printed.
  claim square_cm_read(result[0])
      + square_cm_read(result[1])
      + square_cm_read(result[2])
      + square_cm_read(result[3])
    == square_cm_read(figure(cells[0] + cells[1] + cells[2] + cells[3], size))

  // No figure is off by 100 square meters. So one that needs no rounding, such as 0, is exact.
  claim every at in 0..4 {
    (square_cm_read(result[at]) - cells[at] * size.cm * size.cm).abs() < 100 * 10_000
  }

  // Each figure that's rounded up comes ahead of each that isn't.
  claim every up in 0..4, down in 0..4 {
    (raised, kept) = (cells[up] * size.cm * size.cm, cells[down] * size.cm * size.cm)
    if square_cm_read(result[up]) > raised and square_cm_read(result[down]) <= kept {
      is_ahead(raised, up, kept, down)
    }
  }

  shares = share_out([
    square_cm(cells[0], size),
    square_cm(cells[1], size),
    square_cm(cells[2], size),
    square_cm(cells[3], size),
  ])
  [written(shares[0]), written(shares[1]), written(shares[2]), written(shares[3])]
}

// On the largest map, even the hundredths are too many for an Int.
type Large = i128 where it >= 0

fn square_cm(cells: Int, size: CellSize) -> Large { i128(cells) * size.cm * size.cm }

fn nearest_hundredths(exact: Large) -> Large {
  exact.div_round(square_cm_per_hundredth, :half_up) else never
}

// Rounds each area down to hundredths, and gives one more to each of those that lost most, until
// they add up to the rounded total.
fn share_out(exact: [Large; 4]) -> [Large; 4] {
  claim result[0] + result[1] + result[2] + result[3]
    == (exact[0] + exact[1] + exact[2] + exact[3] + 500_000) / 1_000_000
  claim every at in 0..4 { (result[at] * 1_000_000 - exact[at]).abs() < 1_000_000 }
  claim every up in 0..4, down in 0..4 {
    if result[up] * 1_000_000 > exact[up] and result[down] * 1_000_000 <= exact[down] {
      is_ahead(exact[up], up, exact[down], down)
    }
  }

  [share(exact, 0), share(exact, 1), share(exact, 2), share(exact, 3)]
}

fn share(exact: [Large; 4], at: Int) -> Large {
  lost = exact.map(area => area % square_cm_per_hundredth)
  missing = nearest_hundredths(lost[0] + lost[1] + lost[2] + lost[3])
  ahead =
    [0, 1, 2, 3].count(other => lost[other] > lost[at] or (lost[other] == lost[at] and other < at))
  exact[at] / square_cm_per_hundredth + Int(ahead < missing)
}

// decimal.text would write the same, but it has no claims about its digits.
fn written(hundredths: Large) -> Text {
  claim has_two_places(result) and square_cm_read(result) == hundredths * 1_000_000

  "{Int(hundredths / 100)}.{Int(hundredths % 100).zero_pad(2)}"
}
