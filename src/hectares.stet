// Turns counts of cells into hectares, to two decimal places.
import ./cover { Areas, Cover }
import ./grid { max_side }

type Centimeters = Int where 1 <= it <= 10_000

// The length of one cell's side.
pub data CellSize { cm: Centimeters }

pub CellSize is Shown {
  fn text(self) -> Text { "{@cm}" }
}

pub CellSize is FromText {
  misfit = "must be a whole number from 1 to 10000"

  fn read(text: Str) -> CellSize? {
    claim result?.cm
      == if text.parse_digits(10) is some(cm) and 1 <= cm <= 10_000 { cm } else { none }

    CellSize { cm: try Centimeters.of(try text.parse_digits(10)) }
  }
}

// A hundredth of a hectare is 100 square meters.
const square_cm_per_hundredth = 100 * 100 * 100

// Whether the text is digits, a point and two more digits.
spec fn has_two_places(text: [u8]) -> Bool {
  text.size >= 4 and every at in 0..text.size {
    if at == text.size - 3 { text[at] == '.' } else { '0' <= text[at] <= '9' }
  }
}

// The square centimeters that a reader takes such a figure for, at 10,000 square meters a hectare.
spec fn square_cm_read(text: [u8]) -> Int {
  require text.size >= 4

  whole = value_of_digits(text[..text.size - 3], 10)
  places = value_of_digits(text[text.size - 2..], 10)
  (whole * 10_000 + places * 100) * 100 * 100
}

pub fn figure(cells: Int, size: CellSize) -> Text {
  require cells >= 0
  spec exact = cells * size.cm * size.cm
  claim has_two_places(result)

  // It's the nearest figure, and the larger one if two are as near.
  claim exact - 500_000 < square_cm_read(result) <= exact + 500_000

  written(nearest_hundredths(square_cm(cells, size)))
}

// One cover's figure. The four covers' figures add up to the figure for their total.
pub fn shared_figure(areas: Areas, cover: Cover, size: CellSize) -> Text {
  require could_be_on_a_map(areas)
  claim has_two_places(result)

  // No figure is off by 100 square meters. So one that needs no rounding, such as 0, is exact.
  claim (square_cm_read(result) - areas.of(cover) * size.cm * size.cm).abs() < 100 * 10_000

  written(share(areas, cover, size))
}

fn could_be_on_a_map(areas: Areas) -> Bool {
  Cover.all.all(cover => 0 <= areas.of(cover) <= max_side * max_side)
}

// A funder who checks the sum gets the total that's printed.
pub proof fn shared_figures_add_up(areas: Areas, size: CellSize) {
  require could_be_on_a_map(areas)
  claim square_cm_read(shared_figure(areas, :meadow, size))
      + square_cm_read(shared_figure(areas, :woodland, size))
      + square_cm_read(shared_figure(areas, :wetland, size))
      + square_cm_read(shared_figure(areas, :scrub, size))
    == square_cm_read(figure(areas.meadow + areas.woodland + areas.wetland + areas.scrub, size))

  lost = losses(areas, size)
  prove Int(is_rounded_up(lost, :meadow))
      + Int(is_rounded_up(lost, :woodland))
      + Int(is_rounded_up(lost, :wetland))
      + Int(is_rounded_up(lost, :scrub))
    == nearest_hundredths(lost.total())
}

// Each figure that's rounded up comes ahead of each that isn't.
pub proof fn largest_losses_are_rounded_up(areas: Areas, up: Cover, down: Cover, size: CellSize) {
  require could_be_on_a_map(areas)

  spec raised = areas.of(up) * size.cm * size.cm
  spec kept = areas.of(down) * size.cm * size.cm
  claim if square_cm_read(shared_figure(areas, up, size)) > raised
      and square_cm_read(shared_figure(areas, down, size)) <= kept {
    is_ahead(raised, Int(up), kept, Int(down))
  }
}

// Whether an area loses more than another by being rounded down, or as much and is on an earlier
// line.
spec fn is_ahead(area: Int, line: Int, other: Int, other_line: Int) -> Bool {
  (lost, other_lost) = (area % 1_000_000, other % 1_000_000)
  lost > other_lost or (lost == other_lost and line < other_line)
}

// On the largest map, even the hundredths are too many for an Int.
type Large = i128 where it >= 0

fn square_cm(cells: Int, size: CellSize) -> Large { i128(cells) * size.cm * size.cm }

fn nearest_hundredths(exact: Large) -> Large {
  exact.div_round(square_cm_per_hundredth, :half_up) else never
}

// A cover's hundredths. Each cover is rounded down, and those that lost most get one more each,
// until they add up to the rounded total.
fn share(areas: Areas, cover: Cover, size: CellSize) -> Large {
  rounded_down = square_cm(areas.of(cover), size) / square_cm_per_hundredth
  rounded_down + Int(is_rounded_up(losses(areas, size), cover))
}

// The square centimeters that each cover loses by being rounded down.
fn losses(areas: Areas, size: CellSize) -> Areas {
  Areas {
    meadow: Int(square_cm(areas.meadow, size) % square_cm_per_hundredth),
    woodland: Int(square_cm(areas.woodland, size) % square_cm_per_hundredth),
    wetland: Int(square_cm(areas.wetland, size) % square_cm_per_hundredth),
    scrub: Int(square_cm(areas.scrub, size) % square_cm_per_hundredth),
  }
}

fn is_rounded_up(lost: Areas, cover: Cover) -> Bool {
  own = lost.of(cover)
  ahead = Cover.all.count(
    other => lost.of(other) > own or (lost.of(other) == own and Int(other) < Int(cover))
  )
  ahead < nearest_hundredths(lost.total())
}

// decimal.text would write the same, but it has no claims about its digits.
fn written(hundredths: Large) -> Text {
  claim has_two_places(result) and square_cm_read(result) == hundredths * 1_000_000

  "{Int(hundredths / 100)}.{Int(hundredths % 100).zero_pad(2)}"
}
