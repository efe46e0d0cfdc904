// A corner that's off the map is refused, and never clipped.
import server/scenarios { run_command }
import /src/main { with_tool }
import /src/model
import ./helpers/maps { pages_file }
import ./helpers/outputs { expect_refusal, off_the_map, output, totals, write_rings }

test "a corner past any edge is refused, and nothing is clipped" with scenarios {
  with_tool(() => {
    _ = output("create m --side 8")
    empty = pages_file()
    for off in ["9,8", "8,9", "9,9"] {
      for command in [
        "area m 0,0 {off}",
        "area m {off} 0,0",
        "patch m {off}",
        "paint m scrub {off} 0,0 8,0",
        "paint m scrub 0,0 {off} 8,0",
        "paint m scrub 0,0 8,0 {off}",
      ] {
        expect run_command(command) == off_the_map(off, 8)
      }
    }

    expect_refusal("patch m 8,0")
    expect pages_file() == empty and output("area m 8,8 0,0") == totals(64, 0, 0, 0)
  })
}

test "a rectangle that's off the map is refused by the first such corner that was typed"
    with scenarios {
  with_tool(() => {
    _ = output("create m --side 64")
    _ = output("create preserve --side 1024")
    expect run_command("area m 65,0 0,5") == off_the_map("65,0", 64)
    expect run_command("area preserve 1025,0 0,1030") == off_the_map("1025,0", 1024)
  })
}

test "every command names the first corner given that's off the map" (corners: model.Corners)
    with scenarios {
  points = model.ring_of(corners)
  typed = points.map(point => "{point}")
  with_tool(() => {
    _ = output("create m --side 8")
    write_rings("ring", [points])
    for (command, count) in [
      ("area m {typed[0]} {typed[1]}", 2),
      ("paint m scrub {typed.join(" ")}", points.size),
      ("paint m scrub --from ring", points.size),
      ("area m --within ring", points.size),
      ("patch m 9,9 --within ring", points.size),
      ("patches m scrub --within ring", points.size),
    ] {
      off = points[..count].first_where(point => point.x > 8 or point.y > 8) else continue
      expect run_command(command) == off_the_map("{off}", 8)
    }
  })
}
