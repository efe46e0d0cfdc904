// Turns a count of cells into hectares, to two decimal places.

type Centimeters = Int where 1 <= it <= 10_000

// The length of one cell's side.
pub data CellSize { cm: Centimeters }

pub CellSize is Shown {
  fn text(self) -> Text { "{@cm}" }
}

pub CellSize is FromText {
  misfit = "must be a whole number from 1 to 10000"

  fn read(text: Str) -> CellSize? {
    CellSize { cm: try Centimeters.of(try text.parse_digits(10)) }
  }
}

// A hundredth of a hectare is 100 square meters.
const square_cm_per_hundredth = 100 * 100 * 100

pub fn figure(cells: Int, size: CellSize) -> Text {
  require cells >= 0

  // On the largest map, even the hundredths are too many for an Int.
  square_cm = i128(cells) * size.cm * size.cm
  hundredths = square_cm.div_round(square_cm_per_hundredth, :half_up) else never
  "{Int(hundredths / 100)}.{Int(hundredths % 100).zero_pad(2)}"
}
