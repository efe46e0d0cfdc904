// Files of rings: how they're read, what they paint and when they're refused.
import server/scenarios { CommandResult, main_host, run_command, write_file }
import /src/grid { Point }
import /src/main { with_tool }
import /src/model { small_side }
import /src/store
import ./helpers/maps { files_in, pages_file }
import ./helpers/outputs {
  changed_to, expect_refusal, not_a_point, not_closed, off_the_map, output, ring_text,
  too_few_corners, totals,
}

const wood_with_ponds = """
  0,0 60,0 60,60 0,60 0,0

  10,40 20,40 20,50 10,50 10,40

  40,10 50,10 50,20 40,20 40,10

  """

// The ways to write what's between two corners, and between two rings.
table Layout | space: Str | gap: Str {
  plain      | " "        | "\n\n"
  column     | "\n"       | "\n\n\n"
  padded     | " \t"      | " \n \t\n "
  sheet      | "\r\n"     | "\r\n,\r\n"
  pasted     | "  "       | "\n\u{a0}\n , \n"
}

data DrawnRing { corners: model.Corners, layout: Layout }
type Drawing = List<DrawnRing> where 1 <= it.size <= 4

fn DrawnRing.text(self) -> Text { ring_text(model.ring_of(@corners), @layout.space) }

fn file_of(drawing: [DrawnRing]) -> Text {
  drawing.map(ring => ring.text() + ring.layout.gap).join("")
}

fn small_cells() -> List<Point> {
  List.filled_by(small_side * small_side, at => Point { x: at % small_side, y: at / small_side })
}

fn scrub_cells() -> List<Point> {
  main_host().run_function(() => {
    map = store.open("m") catch e { panic("{e}") }
    small_cells().filter(cell => (map.patch(cell, none) catch e { panic("{e}") }).cover is :scrub)
  })
}

type Neighbors = List<DrawnRing> where it.size <= 2

test "corners can come from a file or from standard input" with scenarios {
  with_tool(() => {
    _ = output("create m --side 8")
    write_file("corners", "0,0\r\n8,0  8,8 0,0\n\n")
    expect output("paint m scrub --from corners") == "36 cells changed to scrub\n"

    command = "paint m wetland --from -"
    expect run_command(command, input: "0,0 2,0 2,2 0,2 0,0").stdout
      == "4 cells changed to wetland\n"
    expect run_command(command, input: "0,0 2;0 2,2") == not_a_point(2)
    expect run_command(command) == too_few_corners()
    expect_refusal("paint m wetland 0,0 8,0 8,8 --from corners")
    expect output("area m") == totals(27, 0, 4, 33)
  })
}

test "a file of corners may begin with a byte-order mark, as a spreadsheet's does" with scenarios {
  with_tool(() => {
    _ = output("create m --side 8")
    write_file("corners.csv", concat([[0xef, 0xbb, 0xbf], "0,0\r\n8,0\r\n8,8\r\n0,0\r\n"]))
    expect output("paint m scrub --from corners.csv") == "36 cells changed to scrub\n"
  })
}

test "a wood is painted without its two ponds" with scenarios {
  with_tool(() => {
    _ = output("create m --side 64")
    expect run_command("paint m woodland --from -", input: wood_with_ponds)
      == CommandResult { stdout: "3400 cells changed to woodland\n" }
    expect output("patch m 0,0") == "woodland 3400\n"
    for pond in ["10,40", "40,10"] { expect output("patch m {pond}") == "meadow 100\n" }
  })
}

test "a mistake in any ring paints none of them" with scenarios {
  square = "0,0 4,0 4,4 0,4 0,0"
  with_tool(() => {
    _ = output("create m --side 8")
    empty = pages_file()
    for (input, expected) in [
      ("{square}\n\n5,5 9,5 5,8 5,5", off_the_map("9,5", 8)),
      ("5,5 5,9 8,5 5,5\n\n{square}", off_the_map("5,9", 8)),
      ("{square}\n\n5,5 8;5 5,8 5,5", not_a_point(7)),
      ("{square}\n,,\n{square}", not_a_point(6)),
      ("{square} , {square}", not_a_point(6)),
      ("{square}\n\n5,5 5,5", too_few_corners()),
      ("\n \r\n,\n", too_few_corners()),
    ] {
      expect run_command("paint m scrub --from -", input: input) == expected
      expect pages_file() == empty
    }
  })
}

test "a file paints just the cells that are inside an odd number of its rings" (
  drawing: Drawing,
  before_first: Layout?,
) with scenarios {
  rings = drawing.map(ring => model.ring_of(ring.corners))
  expected = small_cells().filter(cell => model.is_painted(rings, cell.x, cell.y))
  with_tool(() => {
    _ = output("create m --side {small_side} --page-size 256")
    write_file("rings", "{before_first?.gap else ""}{file_of(drawing)}")
    expect output("paint m scrub --from rings") == changed_to(:scrub, expected.size)
    expect scrub_cells() == expected
  })
}

test "a file that's cut short is refused" with scenarios {
  with_tool(() => {
    _ = output("create m --side 64")
    expect run_command("paint m scrub --from -", input: "0,0 40,0 40,4") == not_closed(1)
    expect output("area m") == totals(4096, 0, 0, 0)
  })
}

test "files of rings are painted or refused in turn, and corners as arguments needn't be closed"
    with scenarios {
  command = "paint m scrub --from -"
  with_tool(() => {
    _ = output("create m --side 64")
    expect run_command("paint m woodland --from -", input: wood_with_ponds).exit_code == 0
    expect run_command(command, input: "0,0 8,0 8,8 0,8 0,0\n\n\n20,20 30,20 30,30\n")
      == not_closed(2)
    expect run_command(command, input: "0,0 8,0 8,8 0,8 0,0\n\n1,1 5,5 1,1\n") == too_few_corners()

    rows = "\n0,0\n0,0\n4,0\n4,4\n0,4\n0,0\n,\n2,2\n2,6\n6,6\n6,2\n2,2\n \n\n"
      + "60,60\n64,60\n64,64\n60,60"
    write_file("sheet.csv", "\u{feff}{rows.replace("\n", "\r\n")}")
    expect output("paint m wetland --from sheet.csv") == "34 cells changed to wetland\n"
    expect output("paint m scrub 8,38 22,38 22,42 8,42") == "56 cells changed to scrub\n"
    expect output("area m") == totals(666, 3340, 34, 56)
  })
}

test "a ring may pass through its first corner, but has to end there" with scenarios {
  command = "paint m scrub --from -"
  bow_tie = "4,4 0,4 0,0 4,0 4,4 8,4 8,8 4,8"
  with_tool(() => {
    _ = output("create m --side 8")
    for input in [bow_tie, "4,4", "4,4 0,4\n\n0,0 4,4"] {
      expect run_command(command, input: input) == not_closed(1)
    }

    expect run_command(command, input: "{bow_tie} 4,4").stdout == changed_to(:scrub, 32)
  })
}

test "a ring that's cut at any byte changes nothing, unless it has come back to its first corner" (
  earlier: Neighbors,
  ring: DrawnRing,
  later: Neighbors,
) with scenarios {
  whole = ring.text()
  rest = if later.is_empty() { "" } else { ring.layout.gap + file_of(later) }
  with_tool(() => {
    _ = output("create m --side {small_side} --page-size 256")
    empty = pages_file()
    for size in 1..=whole.size {
      part = whole[..size]
      result = run_command("paint m scrub --from -", input: "{file_of(earlier)}{part}{rest}")
      words = part.words().list()
      last = words[words.size - 1]
      is_back = words.size > 1 and last == words[0]
      if is_back and words.size > 3 {
        expect result.exit_code == 0
        write_file("m/pages", empty)
        continue
      }

      expect result.exit_code == 2 and files_in("m") == [empty, none, none]
      if is_back {
        expect result == too_few_corners()
      } else if Point.read(last) is not none {
        expect result == not_closed(earlier.size + 1)
      }
    }
  })
}
