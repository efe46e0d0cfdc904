// Turns a count of cells into hectares, to two decimal places.

type Centimeters = Int where 1 <= it <= 10_000

// The length of one cell's side.
pub data CellSize { cm: Centimeters }

pub CellSize is Shown {
  fn text(self) -> Text { "{@cm}" }
}

pub CellSize is FromText {
  misfit = "must be a whole number from 1 to 10000"

  fn read(text: Str) -> CellSize? {
    claim result?.cm
      == if text.parse_digits(10) is some(cm) and 1 <= cm <= 10_000 { cm } else { none }

    CellSize { cm: try Centimeters.of(try text.parse_digits(10)) }
  }
}

// A hundredth of a hectare is 100 square meters.
const square_cm_per_hundredth = 100 * 100 * 100

// Whether the text is digits, a point and two more digits.
spec fn has_two_places(text: [u8]) -> Bool {
  text.size >= 4 and every at in 0..text.size {
    if at == text.size - 3 { text[at] == '.' } else { '0' <= text[at] <= '9' }
  }
}

// The square centimeters that a reader takes such a figure for, at 10,000 square meters a hectare.
spec fn square_cm_read(text: [u8]) -> Int {
  require text.size >= 4

  whole = value_of_digits(text[..text.size - 3], 10)
  places = value_of_digits(text[text.size - 2..], 10)
  (whole * 10_000 + places * 100) * 100 * 100
}

pub fn figure(cells: Int, size: CellSize) -> Text {
  require cells >= 0
  spec exact = cells * size.cm * size.cm
  claim has_two_places(result)

  // It's the nearest figure, and the larger one if two are as near.
  claim exact - 500_000 < square_cm_read(result) <= exact + 500_000

  // Nobody is told of 100 square meters that aren't there, or loses as many that are.
  claim (square_cm_read(result) - exact).abs() < 100 * 10_000

  // On the largest map, even the hundredths are too many for an Int.
  square_cm = i128(cells) * size.cm * size.cm
  hundredths = square_cm.div_round(square_cm_per_hundredth, :half_up) else never

  // decimal.text would write the same, but it has no claims about its digits.
  "{Int(hundredths / 100)}.{Int(hundredths % 100).zero_pad(2)}"
}
